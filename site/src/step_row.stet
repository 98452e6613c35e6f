// One step on a dryer's board.
import icons { Icon }
import ../../share/preparation { Completion, Preparation, Status }
import ../../share/schedule { Start }
import ../../share/sequence { Standing }
import ../../share/setback { Setback }
import ./advice_text { StepAdvice, names }
import ./timeline { Frame, StepTrack }
import ./times { length, when }
import ./work_dialogs { CorrectDialog, RecordDialog, RejectDialog, VerifyDialog }

pub view StepRow(
  dryer_id: Str,
  standing: Standing,
  standings: List<Standing>,
  start: Start?,
  setbacks: List<Setback>,
  my_id: Str,
  frame: Frame,
) {
  live now = frame.now
  live details = standing.step().details

  <li class="step">
    <div class="step-name">
      <h3>{@details.name}</h3>
      <small class="muted">"Valid for {@details.life.text()}"</small>
      <StatusBadge standing={standing} now={@now}/>
      if standing.status_at(@now) is :out_of_sequence {
        <small class="danger">"Must follow {names(sequence.at_fault(standings, standing))}"</small>
      }
    </div>
    <div class="step-middle">
      <StepTrack standing={standing} frame={frame}/>
      <Signatures preparation={standing.preparation} now={@now}/>
    </div>
    <div class="step-next">
      if frame.loading is some(at) {
        <StepAdvice
          standing={standing}
          standings={standings}
          start={start}
          now={@now}
          loading={at}
        />
      }
      <StepButtons
        dryer_id={dryer_id}
        standing={standing}
        standings={standings}
        setbacks={setbacks}
        my_id={my_id}
        now={@now}
        loading={frame.loading}
      />
    </div>
  </li>
}

table tone(status: Status) -> Literal {
  :valid                             => "success"
  :unverified                        => "warning"
  :rejected or :expired or :misdated => "danger"
  :out_of_sequence                   => "danger"
  :not_done                          => ""
}

pub view StatusBadge(standing: Standing, now: Moment) {
  live status = standing.status_at(now)
  live left = (standing.preparation.span()?.until else now) - now

  <span class="badge {tone(@status)}">
    match @status {
      :not_done => "Not done"
      :rejected => "Rejected"
      :misdated => "Dated in the future"
      :expired => "Expired {length(-@left)} ago"
      :out_of_sequence => "Out of sequence"
      :unverified => "Unverified, {length(@left)} left"
      :valid => "Verified, {length(@left)} left"
    }
  </span>
}

// The work still counts after its step is edited, so people need to know what it was.
pub view Rewording(preparation: Preparation) {
  if preparation.was_reworded() {
    <small class="warning">"Done as {preparation.signed_wording().text()}"</small>
  }
}

view Signatures(preparation: Preparation, now: Moment) {
  Completion { work, review } = preparation.completion else return

  <p class="signatures">
    <span>"Done by {work.signed.name}, {when(work.finished_at, now)}"</span>
    if work.first_report is not none { <span class="warning">"Corrected"</span> }
    <Rewording preparation={preparation}/>
    match review {
      :pending => {}
      :verified(signed) => <span>"Verified by {signed.name}"</span>
      :rejected(rejection) => <span class="danger">
        "Rejected by {rejection.signed.name}: {rejection.reason}"
      </span>
    }
    if preparation.span() is some(span) and span.until > now {
      <span class="expiry">"Expires {when(span.until, now)}"</span>
    }
    if not work.note.is_blank() { <q>{work.note}</q> }
  </p>
}

type Asking = nothing | record | correct | verify | reject

view StepButtons(
  dryer_id: Str,
  standing: Standing,
  standings: List<Standing>,
  setbacks: List<Setback>,
  my_id: Str,
  now: Moment,
  loading: Moment?,
) {
  live name = standing.step().details.name
  live status = standing.status_at(now)
  live verb = if @status is :not_done { "Record" } else { "Repeat" }
  var asking = Asking.nothing

  // A loading takes the work away, and its dialog mustn't come back with the next batch's.
  task forget_question {
    run while @status is :not_done and @asking is :correct | :verify | :reject

    @asking = :nothing
  }

  <div class="row step-buttons">
    if standing.awaits_verification_by(my_id, now) {
      <button class="small primary" aria-label="Verify {@name}" on.click={@asking = :verify}>
        <Icon name={icons.check}/>
        "Verify"
      </button>
    }
    if standing.preparation.may_be_corrected_by(my_id) {
      <button class="small" aria-label="Correct {@name}" on.click={@asking = :correct}>
        "Correct"
      </button>
    }
    <button class="small" aria-label="{@verb} {@name}" on.click={@asking = :record}>{@verb}</button>
    // Even expired work can count again, if its life is put back or the clock is.
    if @status is not :not_done | :rejected {
      <button class="small ghost" aria-label="Reject {@name}" on.click={@asking = :reject}>
        "Reject"
      </button>
    }
  </div>
  match (@asking, standing.preparation.completion?.work) {
    (:record, _) => <RecordDialog
      loading={loading}
      dryer_id={dryer_id}
      standing={standing}
      standings={standings}
      now={now}
      on.close={@asking = :nothing}
    />
    (:correct, some(work)) => <CorrectDialog
      dryer_id={dryer_id}
      step={standing.step()}
      work={work}
      on.close={@asking = :nothing}
    />
    (:verify, some(work)) => <VerifyDialog
      dryer_id={dryer_id}
      preparation={standing.preparation}
      work={work}
      setbacks={setbacks}
      now={now}
      on.close={@asking = :nothing}
    />
    (:reject, some(work)) => <RejectDialog
      dryer_id={dryer_id}
      preparation={standing.preparation}
      work={work}
      now={now}
      on.close={@asking = :nothing}
    />
    else => {}
  }
}
