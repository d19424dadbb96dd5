// What the scripts in this folder share. It has no main, so it isn't run as one.

import tasks
import triples { Format, Reader }

// `in_named_graph` is how many of the triples are in one.
pub data Counts {
  triples: Int = 0,
  in_named_graph: Int = 0,
  openings: Int = 0,
  closings: Int = 0,
  broken: Int = 0,
}

// Counts what a document gives as its chunks arrive, and keeps none of it.
pub type Counter { reader: Reader, counts: Counts = Counts {} }

pub fn Counter.new(format: Format) -> Counter { Counter { reader: Reader.new(format: format) } }

pub fn Counter.push(edit self, chunk: [u8]) {
  @reader.push(chunk)
  @drain()
}

pub fn Counter.finish(edit self) -> Counts {
  @reader.finish()
  @drain()
  @counts
}

fn Counter.drain(edit self) {
  while @reader.next() is some(statement) {
    match statement.content {
      :facts(facts) => {
        @counts.triples += facts.size
        @counts.in_named_graph += facts.count(fact => fact.graph is not none)
      }
      :opening(_) => @counts.openings += 1
      :closing => @counts.closings += 1
      :broken(_) => @counts.broken += 1
      :prefix(_, _) | :base(_) => {}
    }
  }
}

pub fn check<T: Equal + Shown>(name: Str, found: T, expected: T) {
  if found != expected { panic("{name} gave {found}") }
}

pub fn within_64_mb<T: Copy + Owned>(name: Str, work: concurrent fn() -> T) -> T {
  tasks.isolated(limits: tasks.Limits { memory: 64 << 20 }, work) catch tasks.StopReport(report) {
    panic("{name} was stopped: {report}")
  }
}
