// Shares out numbered jobs among the cores, and adds up their results in order, so that the sums
// round the same way on any machine.
import cores
import parallel

// `early` has the results that came before their turn, and `spare` the scratch space that's not in
// use.
type Agenda<W, R, S> {
  started: Size = 0,
  added: Size = 0,
  early: Map<Size, R>,
  spare: List<W>,
  sum: S,
}

// A job's scratch space is one that an earlier job has finished with, or else a copy of `scratch`.
pub inline fn fold<W: Owned + Copy, R: Owned, S: Owned>(
  count: Size,
  scratch: W,
  take initial: S,
  work: pure fn(edit W, Size) -> R,
  add: pure fn(edit S, Size, R),
) -> S {
  agenda = parallel.work_through(
    Agenda<W, R, S> { early: Map(), spare: [], sum: initial },
    cores.count(),
    (edit agenda) => {
      if agenda.started == count { return none }
      agenda.started += 1
      some((Size(agenda.started - 1), agenda.spare.pop() else scratch))
    },
    (take job) => {
      var own = take job.1
      found = work(edit own, job.0)
      (job.0, own, found)
    },
    (edit agenda, take done) => {
      agenda.spare.push(take done.1)
      agenda.early[done.0] = take done.2
      while agenda.early.swap_remove(agenda.added) is some(found) {
        add(edit agenda.sum, agenda.added, found)
        agenda.added += 1
      }
    },
  )

  take agenda.sum
}

// Makes a scratch list at least this long. Moving it would leave a hole in memory, and capacity
// costs nothing until it's used, so it starts with plenty.
pub fn make_room<T: Plain>(edit list: List<T>, size: Size, blank: T) {
  if list.is_empty() { list.reserve(2 * size) }
  list.grow_to(size, blank)
}
