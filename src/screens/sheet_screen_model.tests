// Ann and Bo take generated steps on one table, and a plain model says what should be saved and
// what should still be on Ann's screen.
import test_tabs { BrowserTab, css, in_row }
import server/scenarios { TestClient, wait }
import ../main { play }
import ../helpers/counts { count, line_for }
import ../helpers/sheet { pick, shared_round }

with scenarios, test_tabs

type People = Int where 0 <= it <= 6

type Step =
  | pick(people: People)
  | save
  | save_overtaken(by_people: People)
  | save_offline
  | give_up
  | save_and_give_up
  | bo_counts(people: People)
  | try_to_leave

type Steps = List<Step> where it.size <= 8

// Both are numbers of people at the Oak. `unsaved` is what Ann has entered.
data Model { saved: Int? = none, unsaved: Int? = none }

data Scene { round: Text, ann: BrowserTab, bo: TestClient }

// Presses whichever of these buttons the Oak offers, and returns false if there's none.
fn Scene.press(self, labels: [Str]) -> Bool {
  for label in labels {
    button = in_row("Oak", label)
    if @ann.is_visible(button) and @ann.is_enabled(button) {
      @ann.click(button)
      return true
    }
  }

  false
}

fn Scene.press_save(self) -> Bool { @press(["Save", "Save as empty", "Replace with mine"]) }

// Whether Ann can read that she has entered this many people.
fn Scene.shows_unsaved(self, people: Int) -> Bool {
  words: Text = if people == 0 { "All empty" } else { people.with_noun("person", "people") }
  oak = "li[aria-label=Oak]"
  @ann.is_visible(css("{oak} [aria-label='People: {people}'][aria-pressed=true]"))
    or @ann.has_text(css(oak), "Yours: {words}")
    or @ann.has_text(css(oak), "Not saved: {words}")
}

fn Model.apply(edit self, scene: Scene, step: Step) {
  match step {
    :pick(people) => {
      _ = scene.press(["Change"])
      if scene.press(["People: {people}"]) { @unsaved = people }
    }
    :save => if scene.press_save() {
      wait(1s)
      _ = scene.press(["Replace with mine"])  // It's stopped once if Bo has counted twice.
      self = Model { saved: @unsaved else 0 }
    }
    :save_overtaken(by_people) => {
      scene.ann.set_network(:late_request(1s))
      if scene.press_save() { @unsaved = @unsaved else 0 }
      @apply(scene, :bo_counts(by_people))
    }
    :save_offline => {
      scene.ann.set_network(:offline)
      if scene.press_save() { @unsaved = @unsaved else 0 }
      wait(40s)
    }
    :give_up => if scene.press(["Cancel", "Keep theirs"]) { @unsaved = none }
    :save_and_give_up => {
      scene.ann.set_network(:late_request(1.5s))
      is_sent = scene.press_save()
      wait(1s)

      // The page may take either press, but the count has to end up as it leads her to think.
      if scene.press(["Cancel", "Keep theirs"]) and scene.ann.is_visible(css(".saved")) {
        @unsaved = none
      } else if is_sent {
        self = Model { saved: @unsaved else 0 }
      }
    }
    :bo_counts(people) => {
      count(scene.bo, scene.round, "Oak", people)
      @saved = people
    }
    :try_to_leave => {
      scene.ann.click("By day")  // She says no if she's asked.
      has_left = scene.ann.address() == "/"
      expect has_left == (@unsaved is none)
      if has_left { scene.ann.back() }
    }
  }

  scene.ann.set_network(:ok)
  wait(5s)
}

fn Model.compare(self, scene: Scene) {
  expect line_for(scene.bo, scene.round, "Oak").count?.tally.people == @saved
  if @unsaved is some(people) { expect scene.shows_unsaved(people) }
}

test "what Ann enters stays on her screen until it's saved or she gives it up" (steps: Steps) {
  set_time_limit(5m)
  play(() => {
    (round, ann, bo) = shared_round()
    scene = Scene { round, ann, bo }
    var model = Model {}
    for step in steps {
      model.apply(scene, step)
      model.compare(scene)
    }

    ann.hide()
    wait(1h)  // The round closes.
    ann.show()
    model.compare(scene)
  })
}
