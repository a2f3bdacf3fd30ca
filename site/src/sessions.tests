// Plays long sessions on the page and on a plain list, while another tab changes the layout too.
// Proofs can't follow a var or the browser's storage, so this checks that they hold what was saved.
import json
import random
import test_tabs { BrowserTab, css, open_tab }
import ./driving { drag, pick, prompt, slide, tags, touch_center_of }
import ./figures { show_liters }
import ./forecast { Forecast }
import ./layout { Layout }
import ./pieces { Piece }
import ./samples { berm, ditch, partly_dug, trap }
import ./terrain { Exit }

with test_tabs

// Jobs with the same `place` can't both be built. No line ends near enough to another to snap.
data Job { piece: Piece, minutes: Int, place: Text }

const jobs: List<Job> = [
  Job { piece: trap(95, 63), minutes: 35, place: "creek" },
  Job { piece: trap(91, 59), minutes: 35, place: "creek" },
  Job { piece: trap(27, 63), minutes: 35, place: "drain" },
  Job { piece: trap(57, 59), minutes: 35, place: "road" },
  Job { piece: berm(11, 15, 11, 35), minutes: 10, place: "gardens" },
  Job { piece: berm(11, 35, 11, 15), minutes: 10, place: "gardens" },
  Job { piece: ditch(1, 3, 99, 3), minutes: 98, place: "north fence" },
  Job { piece: ditch(1, 9, 99, 9), minutes: 98, place: "wetland" },
]

type Model {
  built: List<Job> = [],
  dug: List<Job> = [],
  earlier: List<(List<Job>, List<Job>)> = [],
}

fn Model.allows(self, job: Job) -> Bool {
  job.place != "road"
    and @built.all(other => other.place != job.place)
    and @built.sum(other => other.minutes) + job.minutes <= 240
}

fn Model.change_to(edit self, take built: List<Job>) {
  @earlier.push((@built, @dug))
  @built = built
}

fn Model.layout(self) -> Layout {
  partly_dug(@built.map(job => job.piece), @dug.map(job => job.piece))
}

fn Model.flip_tick(edit self, job: Job) {
  if @dug.has(job) { @dug.retain(other => other != job) } else { @dug.push(job) }
}

fn build(tab: BrowserTab, edit model: Model, job: Job) {
  pick(tab, job.piece.kind().label)
  match job.piece {
    :trap(_) => touch_center_of(tab, job.piece)
    :berm(from, to) | :ditch(from, to) =>
      drag(tab, from.center().x, from.center().y, to.center().x, to.center().y)
  }

  expect prompt(tab).ends_with("Nothing was changed.") != model.allows(job)
  if model.allows(job) { model.change_to(model.built + [job]) }
}

fn remove(tab: BrowserTab, edit model: Model, take job: Job) {
  pick(tab, "Remove")
  touch_center_of(tab, job.piece)
  expect prompt(tab).contains("is already dug") == model.dug.has(job)
  is_allowed = model.built.has(job) and not model.dug.has(job)
  expect prompt(tab).ends_with("Nothing was changed.") != is_allowed
  if is_allowed { model.change_to(model.built.filter(other => other != job)) }
}

fn move(tab: BrowserTab, edit model: Model, job: Job, to: Job) {
  (start, end) = (job.piece.line()[0], to.piece.line()[0])
  pick(tab, "Trap")
  slide(tab, start.x, start.y, 75, 25)
  tab.finger_move(css("#map"), end.x, end.y)
  tab.finger_up()
  others = Model { built: model.built.filter(other => other != job) }
  is_allowed = model.built.has(job) and not model.dug.has(job) and others.allows(to)
  expect prompt(tab).ends_with("Nothing was changed.") != is_allowed
  if is_allowed and to != job {
    model.change_to(model.built.map(other => if other == job { to } else { other }))
  }
}

// He goes by what his tab has `shown`, which may be out of date.
fn tick(tab: BrowserTab, edit model: Model, shown: Model, position: Int) {
  job = shown.built[position]
  driving.tick(tab, "{shown.layout().name_of(position)}")
  expect prompt(tab).ends_with("Nothing was changed.") != model.built.has(job)
  if model.built.has(job) and model.dug.has(job) == shown.dug.has(job) {
    model.change_to(model.built)
    model.flip_tick(job)
  }
}

fn clear(tab: BrowserTab, edit model: Model, counted: [Job]) {
  for button in ["Job list", "Clear the site", "Clear", "Close"] { tab.click(button) }
  kept = model.built.filter(job => model.dug.has(job) or not counted.has(job))
  expect prompt(tab).ends_with("Nothing was changed.") == (kept == model.built)
  if kept != model.built { model.change_to(kept) }
}

fn undo(tab: BrowserTab, edit model: Model) {
  tab.press("ctrl+z")
  expect prompt(tab).starts_with("Undone") != model.earlier.is_empty()
  if model.earlier.pop() is some((built, dug)) { (model.built, model.dug) = (built, dug) }
}

// The other tab builds the job, or unticks it and takes it out if it's there.
fn meddle(tab: BrowserTab, edit model: Model, job: Job, is_heard: Bool) {
  if model.allows(job) {
    model.built.push(job)
  } else {
    _ = model.built.remove(model.built.find(job) else return)
    model.dug.retain(other => other != job)
  }

  save_elsewhere(tab, edit model, is_heard)
}

fn save_elsewhere(tab: BrowserTab, edit model: Model, is_heard: Bool) {
  model.earlier.clear()
  tab.store(:unsent, "layout", json.encode(model.layout()), is_heard: is_heard)
}

fn expect_to_match(tab: BrowserTab, model: Model) {
  saved = tab.stored(:unsent, "layout") else json.encode(Layout())
  expect json.try_decode<Layout>(saved) == model.layout()
  expect tags(tab).size == model.built.size and tab.is_disabled("Undo") == model.earlier.is_empty()
  expect tab.count(css(".tag .dug")) == model.dug.size
  balance = Forecast(model.layout(), 35).balance
  expect tab.texts(css(".exit strong"))
    == Exit.all.map(exit => show_liters(balance.escaped_to(exit)))
}

test "building, removing and undoing agree with a plain list, whatever another tab does" {
  set_time_limit(240s)
  var dice = random.new(each(1, 2, 3)), model = Model {}
  tab = open_tab("/")
  tab.focus(css("#map"))
  for _ in 0..30 {
    on_screen = copy model.built
    if dice.below(5) == 0 {
      // This tab only finds out when it next tries to change the layout.
      meddle(tab, edit model, jobs[dice.below(jobs.size)], false)
    }

    match dice.below(6) {
      0 => undo(tab, edit model)
      1 if not on_screen.is_empty() =>
        remove(tab, edit model, on_screen[dice.below(on_screen.size)])
      else => build(tab, edit model, jobs[dice.below(jobs.size)])
    }

    expect_to_match(tab, model)
    if dice.below(10) == 0 {
      meddle(tab, edit model, jobs[dice.below(jobs.size)], true)
      expect_to_match(tab, model)
    }
  }
}

test "a change that this tab slept through survives each thing that it does, and the Undo of that" {
  set_time_limit(120s)
  var model = Model {}
  tab = open_tab("/")
  build(tab, edit model, jobs[0])
  meddle(tab, edit model, each(jobs[0], jobs[2]), false)
  match each("build", "remove", "clear") {
    "build" => build(tab, edit model, jobs[2])
    "remove" => remove(tab, edit model, jobs[0])
    else => clear(tab, edit model, jobs[..1])
  }

  expect_to_match(tab, model)
  undo(tab, edit model)
  expect_to_match(tab, model)
}

test "no step takes a dug piece, whatever another tab has ticked meanwhile" {
  set_time_limit(240s)
  var dice = random.new(each(1, 2, 3)), model = Model { built: [jobs[0], jobs[2], jobs[4]] }
  tab = open_tab("/")
  save_elsewhere(tab, edit model, true)
  for _ in 0..24 {
    shown = copy model
    (count, undug) = (shown.built.size, shown.built.filter(job => not shown.dug.has(job)))
    if count > 0 and dice.below(4) == 0 {
      model.flip_tick(shown.built[dice.below(count)])
      save_elsewhere(tab, edit model, false)
    }

    dug = model.dug.map(job => job.piece)
    match dice.below(9) {
      0 | 1 => undo(tab, edit model)
      2 | 3 if count > 0 => tick(tab, edit model, shown, dice.below(count))
      4 if count > 0 => remove(tab, edit model, shown.built[dice.below(count)])
      5 if not undug.is_empty() => clear(tab, edit model, undug)
      else => build(tab, edit model, jobs[dice.below(jobs.size)])
    }

    expect_to_match(tab, model)
    saved = driving.saved_layout(tab) else panic("the layout is saved")
    expect dug.all(piece => saved.pieces.has(piece))
  }
}

test "moving traps agrees with a plain list, whatever another tab builds, removes or ticks" {
  set_time_limit(240s)
  var dice = random.new(each(1, 2, 3)), model = Model { built: [jobs[0], jobs[6], jobs[7]] }
  tab = open_tab("/")
  save_elsewhere(tab, edit model, true)
  for _ in 0..24 {
    on_screen = model.built.filter(job => job.piece is :trap(_))
    match dice.below(10) {
      0 | 1 => meddle(tab, edit model, jobs[dice.below(jobs.size)], false)
      2 if not model.built.is_empty() => {
        model.flip_tick(copy model.built[dice.below(model.built.size)])
        save_elsewhere(tab, edit model, false)
      }
      else => {}
    }

    // The first four jobs are the traps.
    wanted = jobs[dice.below(4)]
    match dice.below(6) {
      0 => undo(tab, edit model)
      1..=4 if not on_screen.is_empty() =>
        move(tab, edit model, on_screen[dice.below(on_screen.size)], wanted)
      else => build(tab, edit model, wanted)
    }

    expect_to_match(tab, model)
  }
}
