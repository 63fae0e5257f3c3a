// The legal time limits, in processing days.
import ./processing { Track }

pub type Limit = Int where 1 <= it <= 9999

pub data Limits { simple: Limit, complex: Limit, expedited: Limit }

pub fn Limits.for_track(self, track: Track) -> Limit {
  match track {
    :simple => @simple
    :complex => @complex
    :expedited => @expedited
  }
}

pub Limits is Shown {
  fn text(self) -> Text { "{@simple},{@complex},{@expedited}" }
}

// Reads one limit for every track, or one for each.
pub Limits is FromText {
  misfit = "has to be a number from 1 to 9999, or three of them as in 20,30,10"

  fn read(text: Str) -> Limits? {
    match text.split(',').map(part => parse_limit(part)) {
      [some(limit)] => Limits { simple: limit, complex: limit, expedited: limit }
      [some(simple), some(complex), some(expedited)] => Limits { simple, complex, expedited }
      else => none
    }
  }
}

fn parse_limit(text: Str) -> Limit? { Limit.of(try text.parse_digits(10)) }
