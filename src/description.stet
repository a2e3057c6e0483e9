// A panel and its history, as the painter describes them.
import shading { Rgb }
import ./frame { Frame }

pub data Description { frame: Frame, seed: u32 = 1, jobs: List<Job> = [], spells: List<Spell> = [] }

// Work that's done on the panel when it's `age` years old.
pub data Job { age: Int, work: Work }

pub type Work = paint(Paint)

pub data Paint { name: Text, color: Rgb }

// A run of years with the same weather, which starts where the spell before it ends.
pub data Spell { ends_at_age: Int, climate: Climate }

pub table Climate | rainfall: F32 {
  dry             | 0
  mild            | 0.45
  wet             | 1
  stormy          | 1.7
}

pub fn Description.last_age(self) -> Int { @spells.last()?.ends_at_age else 0 }
