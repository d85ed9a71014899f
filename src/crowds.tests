// Generated watch lists, whose variables are packed into a few words so that they often meet.
import ./debug_port { Link }
import ./rate { Rate }
import ./value { Kind }
import ./watch_list { Variable }

pub type NearAddress = Int where 0 <= it < 64
pub type NearWord = Int where 0 <= it < 20
pub type SmallAllowance = Int where 1 <= it <= 24
pub type SmallSetup = Int where 0 <= it <= 3

pub table Pace | rate: Rate {
  hz_1000      | 1_000_000
  hz_700       | 700_000
  hz_500       | 500_000
  hz_300       | 300_000
  hz_100       | 100_000
  hz_70        | 70_000
  hz_50        | 50_000
  hz_33_3      | 33_300
  hz_10        | 10_000
}

pub data Wish { address: NearAddress, kind: Kind, pace: Pace, counter: NearWord, is_checked: Bool }
pub type Wishes = List<Wish> where it.size <= 12

fn Wish.variable(self) -> Variable {
  is_checked = @is_checked or @address % 4 + @kind.bytes > 4
  Variable {
    name: "v",
    address: @address,
    kind: @kind,
    rate: @pace.rate,
    counter: if is_checked { @counter } else { none },
  }
}

pub fn variables_for(wishes: [Wish]) -> List<Variable> {
  numbered(wishes.map(wish => wish.variable()))
}

// Names the variables v0, v1 and so on, so that they can be told apart in what's printed.
pub fn numbered(variables: [Variable]) -> List<Variable> {
  List.filled_by(variables.size, index => Variable { ..variables[index], name: "v{index}" })
}

// A link that has room for `payload` words after one setup.
pub fn link_for(payload: SmallAllowance, setup: SmallSetup) -> Link {
  Link { allowance: payload + setup, setup }
}
