// Everything that has happened to a dryer, newest first.
import icons { Icon }
import locale
import ../../share/dryer { StepDetails }
import ../../share/event { Happening, NamedStep }
import ../../share/plan { Plan }
import ../../share/preparation { Work }
import ../../src/history { HistoryLine }
import ./dryer_frame { DryerFrame }
import ./report_text { in_full }

view HistoryScreen(id: Text, before: Text? = none) at "/dryers/{id}/history" in DryerFrame {
  live page = await Server.history.list(id, before)

  <ul class="card list history">
    for line in @page.entries { <HistoryRow dryer_id={id} line={line}/> }
  </ul>
  <nav class="row">
    if before is not none { <a href="/dryers/{id}/history">"Newest"</a> }
    if @page.next is some(next) {
      <a href="/dryers/{id}/history?before={next}" class="end">"Older"</a>
    }
  </nav>
}

view HistoryRow(dryer_id: Str, line: HistoryLine) {
  live detail = detail_of(line.happening, line.followed)

  <li>
    <Symbol happening={line.happening}/>
    <div>
      <p>"{line.by} {deed(line.happening)}"</p>
      if not @detail.is_blank() { <small>{@detail}</small> }
      if line.happening is :loaded(_, loading_id) {
        <small><a href="/loadings/{dryer_id}/{loading_id}">"See the record"</a></small>
      }
    </div>
    <time class="muted">{locale.date_time(line.at)}</time>
  </li>
}

view Symbol(happening: Happening) {
  match happening {
    :recorded(_, _) => <Icon name={icons.wrench}/>
    :verified(_, _) => <Icon name={icons.circle_check} class="success"/>
    :rejected(_, _, _) => <Icon name={icons.circle_x} class="danger"/>
    :loaded(_, _) => <Icon name={icons.package_check} class="primary"/>
    :planned(_) | :plan_changed(_, _, _) | :called_off(_, _) => <Icon name={icons.calendar_clock}/>
    else => <Icon name={icons.pencil}/>
  }
}

fn deed(happening: Happening) -> Text {
  match happening {
    :dryer_added(name, _) => "added the dryer {name}"
    :dryer_renamed(was, name) => "renamed {was} to {name}"
    :step_added(details) => "added the step {details.name}"
    :step_changed(was, _) => "changed the step {was.name}"
    :step_removed(step) => "removed the step {step}"
    :links_removed(step, followed) => "stopped {step} having to follow {locale.list(followed)}"
    :step_moved(step) => "moved {step} on the checklist"
    :recorded(step, work) => "{if work.attempt == 1 { "did" } else { "repeated" }} {step}"
    :corrected(step, _, _) => "corrected {step}"
    :verified(step, _) => "verified {step}"
    :rejected(step, _, _) => "rejected {step}"
    :planned(plan) => "planned {about_plan(plan)}"
    :plan_changed(_, plan, _) => "changed the plan to {about_plan(plan)}"
    :called_off(plan, _) => "called off {about_plan(plan)}"
    :loaded(batch, _) => "loaded {batch}"
  }
}

fn detail_of(happening: Happening, followed: [NamedStep]) -> Text {
  match happening {
    :dryer_added(_, steps) => steps.map(it => about_step(it, followed)).join(" · ")
    :step_added(details) => about_step(details, followed)
    :step_changed(was, details) => "{about_step(was, followed)} → {about_step(details, followed)}"
    :recorded(_, work) => "Finished {locale.date_time(work.finished_at)}. {work.note}"
    :corrected(_, was, work) => "Finished {in_full(was)} → Finished {in_full(work.report())}"
    :verified(_, work) => about_work(work)
    :rejected(_, work, reason) => "{about_work(work)} {reason}"
    :plan_changed(was, _, reason) => "It was {about_plan(was)}. {reason}"
    :called_off(_, reason) => reason
    else => ""
  }
}

fn about_plan(plan: Plan) -> Text { "{plan.batch} for {locale.date_time(plan.at)}" }

fn about_work(work: Work) -> Text {
  "Done by {work.signed.name}, {locale.date_time(work.finished_at)}."
}

fn about_step(details: StepDetails, followed: [NamedStep]) -> Text {
  var text = "{details.name}, valid for {details.life.text()}"
  if details.minutes_to_do is some(minutes) { text.add(", takes {minutes} min") }
  if not details.procedure.is_blank() { text.add(" ({details.procedure})") }
  names = followed.filter(it => details.follows.has(it.id)).map(it => it.name)
  if not names.is_empty() { text.add(", must follow {locale.list(names)}") }
  text
}
