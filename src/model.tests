// Runs generated work on the server and on a plain model of NOTES.md. A server that refused
// everything would keep every proved rule, so this shows that it takes just what it should.
import server/scenarios { kill, move_clock, start }
import ../share/dryer { Life }
import ../share/preparation { Status }
import ../share/sequence
import ./crew { Crew, monday }
import ./main { play }
import ./plans

with scenarios

type Person = ann | bo | sam
type Check = leak | filter
type Hours = Int where 1 <= it <= 6
type HoursAgo = Int where -1 <= it <= 5    // 0 is just now.
type HoursLater = Int where -4 <= it <= 4  // 0 corrects just the note.

type Action =
  | record(Person, Check, HoursAgo)
  | correct(Person, Check, HoursLater)
  | mistype(Check, HoursAgo, Hours, HoursLater)  // Ann records it, and hours later corrects it.
  | relay(Check, [Person; 3], HoursLater)  // They record it in turn, and the last corrects it.
  | verify(Person, Check)
  | reject(Person, Check)
  | load(Person)
  | complete_both  // Without these two, few runs would get to a loading, or to what follows one.
  | run_batch(Hours)
  | set_life(Check, Hours)
  | set_link(Check, Bool)  // Whether it must follow the other.
  | pass(Hours)
  | set_clock_back(Hours)
  | restart

type Actions = List<Action> where it.size <= 30

// The model counts in minutes, and each action takes one.
data Entry {
  by: Person,
  made: Int,
  finished: Int,
  first_finished: Int? = none,  // if it has been corrected
  instant: Int = 0,             // which of two entries in one minute is later
  life: Int,
  is_verified: Bool = false,
  is_rejected: Bool = false,
  replaced: List<(Person, Int)> = [],  // each maker and finish since a rejection or a loading
}

data Model {
  now: Int = 0,
  lives: List<Int> = [480, 240],
  entries: List<Entry?> = [none, none],
  loadings: List<Int> = [],
  follows_other: List<Bool> = [false, false],
}

fn other(check: Check) -> Check {
  if check is :leak { :filter } else { :leak }
}

fn Model.status(self, check: Check) -> Status {
  entry = @entries[Int(check)] else return :not_done
  age = @now - entry.finished
  if entry.is_rejected { return :rejected }
  if age >= entry.life or age >= @lives[Int(check)] { return :expired }
  if age < 0 { return :misdated }
  is_later = @entries[Int(other(check))] is some(first)
    and not first.is_rejected
    and (first.finished, first.instant) < (entry.finished, entry.instant)
  if @follows_other[Int(check)] and not is_later { return :out_of_sequence }
  if entry.is_verified { :valid } else { :unverified }
}

fn Model.may_date_back(self, check: Check, finished: Int) -> Bool {
  0 < @now - finished < @lives[Int(check)]
    and (@entries[Int(check)] is not some(entry) or entry.is_rejected or entry.finished < finished)
    and @is_after_loadings(finished)
}

fn Model.is_after_loadings(self, finished: Int) -> Bool {
  (@loadings.last() is not some(last) or last < finished)
    and not @loadings.any(at => finished <= at <= @now)
}

fn Model.may_move(self, check: Check, entry: Entry, finished: Int) -> Bool {
  0 <= @now - finished < min(entry.life, @lives[Int(check)])
    and finished <= entry.made
    and @is_after_loadings(finished)
    and (entry.replaced.last_where(it => it.0 != entry.by) is not some((_, at)) or at < finished)
}

fn Model.replaced_by_repeat(self, at: Int) -> List<(Person, Int)> {
  entry = @entries[at] else return []
  if entry.is_rejected { [] } else { entry.replaced + [(entry.by, entry.finished)] }
}

// Their times are an hour apart, so that a correction often lands just on one.
fn relay_parts(check: Check, makers: [Person; 3], later: HoursLater) -> List<Action> {
  [
    :record(makers[0], check, 3),
    :record(makers[1], check, 2),
    :record(makers[2], check, 1),
    :correct(makers[2], check, later),
  ]
}

// Returns whether the action is allowed.
fn Model.apply(edit self, action: Action) -> Bool {
  match action {
    :record(by, check, ago) => {
      finished = @now - 60 * ago
      if ago != 0 and not @may_date_back(check, finished) { return false }
      (life, replaced) = (@lives[Int(check)], @replaced_by_repeat(Int(check)))
      @entries[Int(check)] = Entry { by, made: @now, finished, life, replaced }
    }
    :correct(by, check, later) => {
      entry = @entries[Int(check)] else return false
      if entry.by != by or entry.is_verified or entry.is_rejected { return false }
      finished = entry.finished + 60 * later
      if later != 0 and not @may_move(check, entry, finished) { return false }
      first_finished = entry.first_finished else entry.finished
      @entries[Int(check)] = Entry { ..entry, finished, first_finished }
    }
    :mistype(check, ago, hours, later) => return @apply(:record(:ann, check, ago))
      and @apply(:pass(hours))
      and @apply(:correct(:ann, check, later))
    :relay(check, makers, later) => for part in relay_parts(check, makers, later) {
      if not @apply(part) { return false }
    }
    :verify(by, check) => {
      entry = @entries[Int(check)] else return false
      if entry.by == by or @status(check) is not :unverified { return false }
      @entries[Int(check)] = Entry { ..entry, is_verified: true }
    }
    :reject(_, check) => {
      entry = @entries[Int(check)] else return false
      if entry.is_rejected { return false }
      @entries[Int(check)] = Entry { ..entry, is_rejected: true }
    }
    :complete_both => {
      for at in 0..2 {
        (life, instant) = (@lives[at], if @follows_other[0] { 1 - at } else { at })
        @entries[at] = Entry {
          by: :ann,
          made: @now,
          finished: @now,
          instant,
          life,
          is_verified: true,
          replaced: @replaced_by_repeat(at),
        }
      }
    }
    :load(_) => {
      if Check.all.any(check => @status(check) is not :valid) { return false }
      @loadings.push(@now)
      @entries = [none, none]
    }
    :run_batch(hours) =>
      return @apply(:complete_both) and @apply(:load(:ann)) and @apply(:pass(hours))
    :set_life(check, hours) => @lives[Int(check)] = 60 * hours
    :set_link(check, is_linked) => {
      if is_linked and @follows_other[Int(other(check))] { return false }
      @follows_other[Int(check)] = is_linked
    }
    :pass(hours) => @now += 60 * hours
    :set_clock_back(hours) => @now -= 60 * hours
    :restart => {}
  }

  true
}

table title(check: Check) -> Str {
  :leak   => "Leak test"
  :filter => "Filter check"
}

fn moment(minutes: Int) -> Moment { monday("10:00") + 1m * minutes }

// Returns whether the server took the action. It may only refuse one as the caller's mistake.
fn perform(site: Crew, action: Action, now: Int) -> Bool {
  people = [copy site.ann, copy site.bo, copy site.sam]
  {
    match action {
      :record(by, check, ago) => {
        finished_at = if ago == 0 { none } else { some(moment(now - 60 * ago)) }
        people[Int(by)].send(site.recording(title(check), finished_at: finished_at))
      }
      :correct(_, check, _) | :verify(_, check) | :reject(_, check)
        if site.status(title(check)) is :not_done => return false
      :correct(by, check, later) => {
        work = site.work(title(check))
        (finished_at, note) = (work.finished_at + 1h * later, "{work.note}+")
        people[Int(by)].send(site.correcting(title(check), finished_at: finished_at, note: note))
      }
      :mistype(check, ago, hours, later) => {
        parts: [Action] = [:record(:ann, check, ago), :pass(hours), :correct(:ann, check, later)]
        return parts.all(part => perform(site, part, now))
      }
      :relay(check, makers, later) =>
        return relay_parts(check, makers, later).all(part => perform(site, part, now))
      :verify(by, check) => people[Int(by)].send(site.verifying(title(check)))
      :reject(by, check) => people[Int(by)].send(site.rejecting(title(check)))
      :complete_both => for step in site.steps().sorted_by(it => it.details.follows.size) {
        site.complete(step.details.name)
      }
      :load(by) => {
        if site.board().plan is none {
          site.sam.send(Server.plans.add(site.dryer, "B-1", moment(now + 30)))
        }

        _ = people[Int(by)].send(site.loading())
      }
      :run_batch(hours) => {
        parts: [Action] = [:complete_both, :load(:ann), :pass(hours)]
        return parts.all(part => perform(site, part, now))
      }
      :set_life(check, amount) => site.set_life(title(check), Life { amount })
      :set_link(check, is_linked) => {
        followed: List<Str> = if is_linked { [title(other(check))] } else { [] }
        _ = site.sam.send(site.linking(title(check), followed))
      }
      :pass(hours) => move_clock(1h * hours)
      :set_clock_back(hours) => move_clock(-1h * hours)
      :restart => {
        kill()
        start([])
      }
    }
  } catch e {
    expect e.kind is :invalid | :forbidden
    return false
  }

  true
}

fn compare(actions: [Action]) {
  play(() => {
    site = crew.set_up()
    site.sam.send(site.removing("Cleaning"))
    var model = Model {}
    for action in actions {
      model.now += 1
      site.set_clock(moment(model.now))
      was_taken = perform(site, action, model.now)
      expect was_taken == model.apply(action)

      board = site.board()
      expect sequence.standings(board.preparations).map(it => it.status_at(board.now))
        == Check.all.map(check => model.status(check))
      for i, entry in model.entries {
        work = board.preparations[i].completion?.work
        expect work?.finished_at.round_down(1m) == entry.map(it => moment(it.finished))
        expect work?.first_report?.finished_at.round_down(1m)
          == entry?.first_finished.map(at => moment(at))
      }

      expect board.last_loaded?.at.round_down(1m) == model.loadings.last().map(at => moment(at))
    }
  })
}

test "the server takes and refuses just what a plain model does" (actions: Actions) {
  set_time_limit(2m)
  compare(actions)
}
