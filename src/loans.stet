// The memory that look backs have borrowed for large notices. Other work waits to have it back.
import tasks

// A loan that has lasted this long is held up by its reader, and nobody waits for it any more.
const patience = 5s

// Memory that has been freed takes a moment to show, and work that's waiting a moment to take it.
const grace_time = 100ms

pub shared port Shared = Loans { lend, repay, recall, is_recalled, lent_to_others }

// A look back needs one of these to get room for a large notice, and its loans are repaid when this
// is dropped. So it keeps it until the notices have been sent or saved, which frees their memory.
pub unique type Borrower { task: tasks.UnitId } cleanup repay(task)

type Loan { task: tasks.UnitId, bytes: Size, since: MonotonicTime }

pub type Loans {
  open: List<Loan> = [],
  last_repaid: MonotonicTime? = none,
  last_recalled: MonotonicTime? = none,
}

pub fn Loans.new() -> Loans { Loans {} }

pub fn Borrower.new() -> Borrower { Borrower { task: tasks.current_unit() } }

pub fn Borrower.borrow(self, bytes: Size) { Shared.lend(@task, bytes, Clock.monotonic()) }

fn Loans.lend(edit self, task: tasks.UnitId, bytes: Size, now: MonotonicTime) {
  @open.push(Loan { task, bytes, since: now })
}

fn repay(task: tasks.UnitId) { Shared.repay(task, Clock.monotonic()) }

fn Loans.repay(edit self, task: tasks.UnitId, now: MonotonicTime) {
  if @open.any(loan => loan.task == task) { @last_repaid = now }
  @open.retain(loan => loan.task != task)
}

// A task that has ended holds nothing, even if its cleanup was stopped.
fn Loan.is_anothers(self) -> Bool { @task != tasks.current_unit() and not @task.has_ended() }

fn Loans.lent_to_others(self) -> Size {
  @open.filter(loan => loan.is_anothers()).sum(loan => loan.bytes)
}

// Returns whether some memory is about to come back. If so, no more is lent for a moment.
fn Loans.recall(edit self, now: MonotonicTime) -> Bool {
  is_coming = is_recent(@last_repaid, now)
    or @open.any(loan => loan.is_anothers() and now - loan.since < patience)
  if is_coming { @last_recalled = now }
  is_coming
}

fn Loans.is_recalled(self, now: MonotonicTime) -> Bool { is_recent(@last_recalled, now) }

fn is_recent(time: MonotonicTime?, now: MonotonicTime) -> Bool {
  time is some(then) and now - then < grace_time
}
