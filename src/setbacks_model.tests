// Draws histories of two dryers, and compares the rejections and removals that the page shows with
// a plain model, which keeps a list for each dryer and each step, and clears them at a loading.
import test_tabs { BrowserTab, css }
import server/scenarios { kill, move_clock, start }
import ./checklists
import ./crew { Crew }
import ./dryers
import ./main { play }

with scenarios, test_tabs

type Lyo = first | second
type Place = Int where 0 <= it <= 1   // A step's place on its checklist.
type StepName = leak | filter | seal  // With so few, one step often takes another's old name.

type Action =
  | reject(Lyo, Place)
  | rename_and_reject(Lyo, Place, StepName)
  | repeat(Lyo, Place)
  | replace(Lyo, Place)  // Removes the step, and adds another of the same name.
  | link_and_unlink(Lyo, Place)
  | plan_again(Lyo)
  | load(Lyo)
  | set_clock_back
  | restart

type Actions = List<Action> where it.size <= 16

table title(name: StepName) -> Str {
  :leak   => "Leak test"
  :filter => "Filter check"
  :seal   => "Door seal"
}

// A dryer, and what has gone wrong since it was last loaded.
data Modeled {
  site: Crew,
  lines: List<Text> = [],
  warnings: List<List<Text>> = [[], []],  // by place
  records: List<(Text, List<Text>)> = [],
}

fn Modeled.name_at(self, place: Place) -> Text { @site.steps()[place].details.name }

fn Modeled.reject(edit self, place: Place, reason: Str, new_name: Str? = none) {
  step = @site.steps()[place]
  @site.ann.send(@site.recording(step.details.name))
  if new_name is some(name) and @site.steps().all(it => it.details.name != name) {
    @site.rename_step(step.details.name, name)
  }

  @site.bo.send(@site.rejecting(@name_at(place), reason: reason))
  line = "{step.details.name} was rejected by Bo: {reason}"
  @lines.push(line)
  @warnings[place].push(line)
}

fn Modeled.replace(edit self, place: Place) {
  details = @site.steps()[place].details
  @site.sam.send(@site.removing(details.name))
  @site.sam.send(Server.checklists.add_step(@site.dryer, details))
  @lines.push("{details.name} was removed by Sam")
  @warnings.remove(place)
  @warnings.push([])
}

fn Modeled.link_and_unlink(edit self, place: Place) {
  (name, other) = (@name_at(place), @name_at(1 - place))
  _ = @site.sam.send(@site.linking(name, [other]))
  _ = @site.sam.send(@site.linking(name, []))
  @lines.push("Sam stopped {name} having to follow {other}")
}

fn Modeled.plan_again(self) {
  @site.sam.send(@site.calling_off())
  _ = @site.plan("12:00")
}

fn Modeled.load(edit self) {
  @site.complete_all_now()
  @records.push((@site.ann.send(@site.loading()), replace(edit @lines, [])))
  @warnings = [[], []]
  _ = @site.plan("12:00")
}

// The list that's on the screen, without its times.
fn shown(tab: BrowserTab) -> List<Text> {
  tab.texts(css(".setbacks p")).map(line => match line.cut_text(": ") {
    (start, some(reason)) => "{start.cut(',').0}: {reason}"
    (start, none) => Text(start.cut(',').0)
  })
}

fn Modeled.check(self, tab: BrowserTab) {
  for (id, lines) in @records {
    tab.visit(@site.record_address(id))
    expect shown(tab) == lines and tab.is_visible("None") == lines.is_empty()
  }

  names = @site.steps().map(step => step.details.name)
  for name in names { @site.ann.send(@site.recording(name)) }
  tab.visit("/dryers/{@site.dryer}")
  for place, name in names {
    tab.click("Verify {name}")
    expect shown(tab) == @warnings[place]
    tab.click("I verify this step")
  }

  tab.click("Record loading")
  expect shown(tab) == @lines and tab.is_visible("None") == @lines.is_empty()
}

fn compare(actions: [Action]) {
  play(() => {
    site = crew.set_up()
    site.sam.send(site.removing("Cleaning"))
    other = Crew { ..site, dryer: site.sam.send(Server.dryers.add("Lyo 2", site.dryer)) }
    var lyos = [Modeled { site, lines: ["Cleaning was removed by Sam"] }, Modeled { site: other }]
    for lyo in lyos { _ = lyo.site.plan("12:00") }
    for i, action in actions {
      match action {
        :reject(lyo, place) => lyos[Int(lyo)].reject(place, "Reason {i}")
        :rename_and_reject(lyo, place, name) =>
          lyos[Int(lyo)].reject(place, "Reason {i}", new_name: title(name))
        :repeat(lyo, place) => lyos[Int(lyo)].site.complete(lyos[Int(lyo)].name_at(place))
        :replace(lyo, place) => lyos[Int(lyo)].replace(place)
        :link_and_unlink(lyo, place) => lyos[Int(lyo)].link_and_unlink(place)
        :plan_again(lyo) => lyos[Int(lyo)].plan_again()
        :load(lyo) => lyos[Int(lyo)].load()
        :set_clock_back => move_clock(-1h)
        :restart => {
          kill()
          start([])
        }
      }
    }

    tab = site.bo.open_tab("/account")
    for lyo in lyos { lyo.check(tab) }
  })
}

test "each rejection and removal is shown for its own step and the next loading, and no other" (
  actions: Actions,
) {
  set_time_limit(2m)
  compare(actions)
}

// Few drawn histories are as tangled as this.
test "the lists keep their order and their loadings while the clock goes back" {
  set_time_limit(2m)
  compare([
    :reject(:first, 0),
    :set_clock_back,
    :restart,
    :rename_and_reject(:first, 0, :seal),
    :reject(:second, 0),
    :set_clock_back,
    :load(:first),
    :set_clock_back,
    :rename_and_reject(:first, 1, :leak),
    :link_and_unlink(:first, 1),
    :replace(:first, 0),
    :plan_again(:first),
    :load(:first),
    :load(:first),
    :reject(:first, 0),
    :rename_and_reject(:first, 0, :filter),
    :rename_and_reject(:first, 1, :leak),
  ])
}
