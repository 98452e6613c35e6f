// One dryer on the first screen, with what it needs next.
import ../../share/advice
import ../../share/board { Board }
import ../../share/outlook { outlook_for }
import ../../share/readiness
import ../../share/sequence { Standing }
import ./advice_text
import ./plan_card { LastLoading }
import ./timeline { Frame, Ruler }
import ./times
import ./together_row { TogetherCaption, TogetherTrack }
import ./verdict

pub view DryerCard(board: Board) {
  live clock = times.server_clock(board.now)
  live now = @clock.now
  live is_ready = readiness.is_ready_at(board.preparations, @now)
  live frame = timeline.frame_for(@now, board.plan.map(plan => plan.loading_time(@now)))
  live standings = sequence.standings(board.preparations)
  live outlook = @frame.loading.map(at => outlook_for(@standings, @now, at))

  <article class="card dryer">
    <div class="dryer-summary">
      <div class="row">
        <h2><a href="/dryers/{board.id}">{board.name}</a></h2>
        if @is_ready {
          <span class="badge success">"Ready to load"</span>
        } else if board.plan is not none {
          <span class="badge warning">"Not ready"</span>
        } else {
          <span class="badge">"Nothing planned"</span>
        }
      </div>
      if board.plan is some(plan) {
        <p class="dryer-plan">
          <strong>"{plan.batch}, {times.when(plan.at, @now)}"</strong>
          <plan_card.Countdown plan={plan} now={@now}/>
        </p>
      } else {
        <LastLoading board={board} now={@now}/>
      }
      <p class="muted standing">{verdict.explanation(board.preparations, @now)}</p>
    </div>
    <div class="dryer-outlook">
      if board.plan is not none and not board.preparations.is_empty() {
        <Ruler frame={@frame}/>
        <TogetherTrack preparations={board.preparations} outlook={@outlook} frame={@frame}/>
        <TogetherCaption preparations={board.preparations} outlook={@outlook} frame={@frame}/>
      }
      <NextUp standings={@standings} my_id={board.viewer_id} frame={@frame}/>
    </div>
  </article>
}

// What's worth this person's verifying, and then the steps to do, in the order that they become
// useful, but none before a step that it must follow.
view NextUp(standings: List<Standing>, my_id: Str, frame: Frame) {
  live now = frame.now
  live loading = frame.loading else @now
  live to_verify = standings.filter(it => {
    it.awaits_verification_by(my_id, @now) and not advice.needs_doing(it, @now, @loading)
  })

  live by_usefulness = standings.sorted_by(it => advice.useful_after(it.step(), @loading))
  live to_do = advice.outstanding(sequence.in_turn(@by_usefulness), @now, @loading)

  <ul class="next-up">
    for standing in @to_verify key standing.step().id {
      <li><span>{standing.step().details.name}</span><strong>"You can verify this"</strong></li>
    }
    if frame.loading is not none {
      for standing in @to_do key standing.step().id {
        <li>
          <span>{standing.step().details.name}</span>
          <span class="muted">{advice_text.instruction(standings, standing, @now, @loading)}</span>
        </li>
      }
    }
  </ul>
}
