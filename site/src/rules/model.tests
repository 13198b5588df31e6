// A plain model of a move, with its own figures, which games on real mazes are compared with. It's
// given the water and the routes, since water.tests and routes.tests have models of those.
import random
import ./fig { Ledger }
import ./game { Game, Move }
import ./karst { carve }
import ./land { Crack, Land, Spot }
import ./players { Player, choose_moves, whim }
import ./roots { Girth, Root }
import ./tips { Tip }

data Model {
  roots: List<Root>,
  tips: List<Tip>,
  sugar: Int,
  leaves: Int,
  keeps_out_of_rock: Bool,
  history: List<Ledger>,
}

fn Model.of(game: Game) -> Model {
  fig = game.fig
  Model {
    roots: fig.roots.all,
    tips: fig.tips,
    sugar: fig.sugar,
    leaves: fig.leaves,
    keeps_out_of_rock: fig.keeps_out_of_rock,
    history: game.history,
  }
}

// Each letter is a season: rain, storm, mist, dry, or X for a drought.
const seasons = "rsmd" + "rsdX" + "rsmd" + "rdXX" + "rsmd" + "XXXX"

fn dampness(spot: Spot, season: u8) -> Int {
  (topsoil, each_layer, pocket) = match season {
    'r' => (80, -16, 80)
    's' => (100, -16, 100)
    'm' => (50, -6, 85)
    'd' => (14, 8, 60)
    else => (0, 3, 15)
  }

  match spot.ground {
    :soil => topsoil + each_layer * spot.layer
    :rock => max(spot.seep, topsoil - 20 * spot.layer)
    :pocket => pocket
    :roof => 80
    :air => 90
    :pool => 100
  }
}

fn toll(spot: Spot) -> Int {
  match spot.ground {
    :soil => 2
    :roof => 3
    else => 5
  }
}

fn Model.is_living(self, at: Size) -> Bool { at < @roots.size and @roots[at].is_living }

fn Model.living(self) -> List<Size> {
  List.filled_by(@roots.size, at => Size(at)).filter(at => at > 0 and @is_living(at))
}

fn Model.root_in(self, spot: Size) -> Size? {
  @roots.find_where(root => root.is_living and root.spot == spot)
}

fn Model.open_cracks(self, at: Size, land: Land) -> List<Crack> {
  land.spots[@roots[at].spot].cracks.filter(crack => @root_in(crack.to) is none)
}

fn Model.way_up(self, at: Size) -> List<Size> {
  if at == 0 { [] } else { [at] + @way_up(@roots[at].parent) }
}

fn Model.upkeep(self) -> Int {
  (@living().sum(at => [1, 2, 3, 5][Int(@roots[at].girth)]) + 5) / 6
}

fn Model.cut(edit self, stretch: Size) {
  for at in @living() {
    if @way_up(at).has(stretch) { @roots[at].is_living = false }
  }

  @tips = @tips.filter(tip => @is_living(tip.root))
}

fn Model.thicken(edit self, root: Size) -> Bool {
  thinnest = @way_up(root).map(at => Int(@roots[at].girth)).min() else return false
  if thinnest == 3 { return false }
  for at in @way_up(root) {
    if Int(@roots[at].girth) != thinnest { continue }
    @sugar -= [1, 2, 4][thinnest]
    @roots[at].girth = Girth.all[thinnest + 1]
  }

  @sugar >= 0
}

fn Model.stop_tips(edit self, is_stopped: fn(Tip) -> Bool) -> Bool {
  count = @tips.count(is_stopped)
  @tips.retain(tip => not is_stopped(tip))
  count > 0
}

// Gives the root that a tip is on after it has tried a crack, or none if it can't pay.
fn Model.enter(edit self, parent: Size, crack: Crack, land: Land) -> Size? {
  if @root_in(crack.to) is some(grown) { return grown }
  if toll(land.spots[crack.to]) > @sugar { return none }
  @sugar -= toll(land.spots[crack.to])
  @roots.push(Root { spot: crack.to, parent, length: crack.length })
  @roots.size - 1
}

fn Model.grow(edit self, land: Land, season: u8) {
  var moved = List<Tip>()
  for tip in @tips.filter(tip => tip.course.size > 0) {
    var root = tip.root, steps = 0
    while steps < 2 and steps < tip.course.size {
      crack = land.spots[@roots[root].spot].cracks.first_where(way => way.to == tip.course[steps])
      root = @enter(root, crack else panic("a course keeps to the cracks"), land) else break
      steps += 1
    }

    moved.push(Tip { root, course: tip.course[steps..] })
  }

  // Of cracks that are equally damp, a tip takes the cheapest, and then the one that's listed
  // first. If that's rock and the switch is on, it waits.
  for tip in @tips.filter(tip => tip.course.size == 0) {
    by_dampness = @open_cracks(tip.root, land)
      .sorted_by(crack => (-dampness(land.spots[crack.to], season), toll(land.spots[crack.to])))
    grown = match by_dampness.first() {
      some(crack) if @keeps_out_of_rock and land.spots[crack.to].ground is :rock | :pocket => none
      some(crack) => @enter(tip.root, crack, land)
      none => none
    }

    moved.push(Tip { root: grown else tip.root })
  }

  @tips = []
  for tip in moved {
    is_stuck = tip.course.size == 0 and @open_cracks(tip.root, land).is_empty()
    if not is_stuck and not @tips.has(tip) { @tips.push(tip) }
  }
}

fn Model.pass_season(edit self, game: Game) {
  (season, flow) = (seasons[@history.size], game.flow())
  water = flow.supplied.sum() / 1000
  made = min(water, @leaves)
  @sugar += made

  // One stretch starves at a time: the end that carries least, and among equals the youngest.
  living_before = @living().size
  while @upkeep() > @sugar {
    parents = @living().map(at => @roots[at].parent)
    ends = @living().filter(at => not parents.has(at))
    @cut(ends.reversed().sorted_by(at => flow.carried[at])[0])
  }

  (starved, upkeep) = (living_before - @living().size, @upkeep())
  @sugar -= upkeep
  for_growth = @sugar
  @grow(game.land, season)

  thirst = @leaves + match season {
    'X' => 9
    'd' => 2
    else => 0
  }

  leaf_change = if water >= thirst {
    min(water - thirst, min(12, 90 - @leaves))
  } else {
    -min((thirst - water + 2) / 3, @leaves)
  }

  @leaves += leaf_change
  @history.push(Ledger {
    water,
    thirst,
    made,
    upkeep,
    growth: for_growth - @sugar,
    starved,
    leaf_change,
    leaves: @leaves,
    sugar: @sugar,
  })
}

// What a move should make of a game, or none if it should be refused.
fn expected_after(game: Game, move: Move) -> Model? {
  var model = Model.of(game)
  if model.leaves < 4 or model.history.size == 24 { return none }
  match move {
    :nudge(root, goal) => {
      if not model.is_living(root) { return none }
      _ = model.stop_tips(tip => tip.root == root)
      model.tips.push(Tip { root, course: (try game.route(root, goal)).course })
    }
    :reach(goal) => {
      route = try game.route(none, goal)
      _ = model.stop_tips(tip => tip == Tip { root: route.root })
      model.tips.push(Tip { root: route.root, course: route.course })
    }
    :call_off(goal) => if not model.stop_tips(tip => tip.course.last() == goal) { return none }
    :thicken(root) => if not model.is_living(root) or not model.thicken(root) { return none }
    :abandon(root) => if model.living().has(root) { model.cut(root) } else { return none }
    :rest(root) => if not model.stop_tips(tip => tip.root == root) { return none }
    :rest_unguided => if not model.stop_tips(tip => tip.course.size == 0) { return none }
    :keep_out_of_rock(is_on) => {
      if model.keeps_out_of_rock == is_on { return none }
      model.keeps_out_of_rock = is_on
    }
    :pass_season => model.pass_season(game)
  }

  model
}

// A player plays a whole game, with some whims in each season, and a season's worth after its end.
fn play_beside_model(player: Player, seed: Int, whims: Size) -> Game {
  var game = Game(carve(seed)), rng = random.new(seed)
  loop {
    was_over = game.is_over()
    planned = choose_moves(player, game)
    for turn in 0..=planned.size + whims {
      move = planned.get(turn)
        else if turn < planned.size + whims { whim(game, edit rng) } else { Move.pass_season }
      (before, expected) = (Model.of(game), expected_after(game, move))
      expect game.play(move) == (expected is not none)
      expect Model.of(game) == (expected else before)
    }

    if was_over { return game }
  }
}

type Whims = Size where it <= 8

test "every move does what the model does" (player: Player, seed: Int, whims: Whims) {
  _ = play_beside_model(player, seed, whims)
}

test "games agree with the model where roots starve, the pool is reached and the fig dies" {
  games = List.filled_by(12, seed => play_beside_model(:patient, seed, seed % 6))
  expect games.any(game => game.history.any(ledger => ledger.starved > 1))
  expect games.any(game => game.curtain() > 0 and game.fig.is_alive())
  expect games.any(game => not game.fig.is_alive())
}
