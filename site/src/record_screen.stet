// The record of one loading, to read or to print for the batch's file.
import browser
import fields
import icons { Icon }
import locale
import extra/data_table
import ../../share/dryer { Step }
import ../../share/links
import ../../share/preparation { Preparation }
import ../../src/records
import ./layout { Shell }
import ./report_text { in_full }
import ./setback_list { SetbackList }
import ./times { length }

view RecordScreen(dryer_id: Text, id: Text) at "/loadings/{dryer_id}/{id}" in Shell {
  live record = await Server.records.one(dryer_id, id)
  live loading = @record.loading

  <title>"Loading of {@loading.plan.batch}"</title>
  <main class="flow record">
    <header>
      <hgroup>
        <h1>"Loading of {@loading.plan.batch}"</h1>
        <p>"Every step on the checklist was verified and unexpired when this was recorded."</p>
      </hgroup>
      <button class="screen-only" on.click={browser.window.print()}>
        <Icon name={icons.printer}/>"Print"
      </button>
    </header>
    <dl class="card record-facts">
      <div><dt>"Dryer"</dt><dd><a href="/dryers/{dryer_id}">{@loading.dryer_name}</a></dd></div>
      <div><dt>"Loaded"</dt><dd>{locale.date_time(@loading.signed.at)}</dd></div>
      <div><dt>"Recorded by"</dt><dd>{@loading.signed.name}</dd></div>
      <div><dt>"Planned for"</dt><dd>{locale.date_time(@loading.plan.at)}</dd></div>
      <div><dt>"Time to spare"</dt><dd>{length(@loading.time_to_spare())}</dd></div>
    </dl>
    <StepTable preparations={@loading.preparations}/>
    <section>
      <h2>"Rejections and removals"</h2>
      <SetbackList setbacks={@record.setbacks}/>
    </section>
    <p class="muted">"Times are in {locale.zone_name() else "UTC"}."</p>
  </main>
}

data SignedStep {
  id: Text,
  name: Text,
  procedure: Text,
  listed_as: Text?,  // what the checklist said at loading, if the step was edited after the work
  followed: Text,
  done_by: Text,
  finished_at: Moment,
  entered_at: Moment?,  // if that was later
  verified_by: Text,
  verified_at: Moment,
  expires_at: Moment,
  life: Text,
  note: Text,
  first_said: Text?,  // if it was corrected
}

SignedStep is fields.Fields

fn signed_step(preparation: Preparation, steps: [Step]) -> SignedStep {
  (some(done), some(span)) = (preparation.completion, preparation.span()) else panic("it was valid")
  :verified(verifier) = done.review else panic("it was verified")
  details = preparation.step.details
  SignedStep {
    id: preparation.step.id,
    name: preparation.signed_wording().name,
    procedure: preparation.signed_wording().procedure,
    listed_as: if preparation.was_reworded() { details.wording().text() } else { none },
    followed: locale.list(links.names_of(steps, details.follows)),
    done_by: done.work.signed.name,
    finished_at: done.work.finished_at,
    entered_at: if done.work.was_entered_later() { done.work.signed.at } else { none },
    verified_by: verifier.name,
    verified_at: verifier.at,
    expires_at: span.until,
    life: done.work.life_under(preparation.step).text(),
    note: done.work.note,
    first_said: done.work.first_report.map(it => in_full(it)),
  }
}

view StepTable(preparations: List<Preparation>) {
  live columns = [
    data_table.column("name", "Step", sortable: false, cell_class: "wrap"),
    data_table.column("done_by", "Done", sortable: false, cell_class: "wrap"),
    data_table.column("verified_by", "Verified", sortable: false, cell_class: "wrap"),
    data_table.column("expires_at", "Valid until", sortable: false, cell_class: "wrap"),
    data_table.column("note", "Note", sortable: false, cell_class: "wrap"),
  ]
  live steps = preparations.map(it => it.step)
  live rows = preparations.map(it => signed_step(it, @steps))
  live table = data_table.table(@rows, row => row.id, @columns, is_paged: false)

  <data_table.Table table={@table} label="Steps">
    view cell(row, field) {
      match field {
        "name" => {
          <TwoLines first={row.name} second={row.procedure}/>
          if not row.followed.is_empty() { <p><small>"Had to follow {row.followed}"</small></p> }
          if row.listed_as is some(listed) {
            <small class="warning">"Listed at loading as {listed}"</small>
          }
        }
        "done_by" => {
          <TwoLines first={row.done_by} second={locale.date_time(row.finished_at)}/>
          if row.entered_at is some(at) { <small>"Entered {locale.date_time(at)}"</small> }
        }
        "verified_by" => <TwoLines
          first={row.verified_by}
          second={locale.date_time(row.verified_at)}
        />
        "expires_at" => <TwoLines
          first={locale.date_time(row.expires_at)}
          second="A life of {row.life}"
        />
        else => {
          "{row.note}"
          if row.first_said is some(first) {
            <div class="two-lines">
              <small><strong class="warning">"Corrected"</strong></small>
              <small>"It first said {first}"</small>
            </div>
          }
        }
      }
    }
  </data_table.Table>
}

view TwoLines(first: Str, second: Str) {
  <div class="two-lines"><span>{first}</span><small class="muted">{second}</small></div>
}
