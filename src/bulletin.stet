// The latest news of a timed shift: the last call that was put through, or else all that were lost
// at the last moment that any was. A moment is a tick and the one before it, since two calls that
// were parked within a tenth of a second can drop a tick apart.
import ./board { Line }
import ./scoring { Loss }

pub type Outcome = connected | lost(Loss)

// `points` is what the call earned or cost, and `tick` is when.
pub data News { outcome: Outcome, from: Line, to: Line, points: Int, tick: Size = 0 }

// The oldest news comes first.
pub type Bulletin { pub readonly news: List<News> = [] }
  // A connection is always alone.
  claim @news.size <= 1 or every item in @news { item.outcome is :lost(_) }

  // No line is in it twice.
  claim every later in 0..@news.size {
    every earlier in 0..later { @news[earlier].from != @news[later].from }
  }

pub fn Bulletin.new() -> Bulletin { Bulletin {} }

// A connection replaces all that was there, and a loss keeps the other losses of its moment.
pub fn Bulletin.post(edit self, latest: News) {
  match latest.outcome {
    :connected => @news.clear()
    :lost(_) => @news.retain(
      item => item.outcome is :lost(_) and item.from != latest.from and latest.tick - item.tick <= 1
    )
  }

  @news.push(latest)
}

// Returns the last of the news, which is all that earlier versions saved, and what came before it.
pub fn Bulletin.saved(self) -> (News?, List<News>) {
  (@news.last(), copy @news[..max(@news.size - 1, 0)])
}

// Returns none if there are several calls, and one of them is a connection or is there twice.
pub fn Bulletin.restore(last: News?, earlier: List<News>) -> Bulletin? {
  latest = last else return Bulletin.new()
  news = earlier + [latest]
  if news.size > 1 and news.any(item => item.outcome is :connected) { return none }
  for at, item in news {
    if news[..at].any(other => other.from == item.from) { return none }
  }

  Bulletin { news }
}
