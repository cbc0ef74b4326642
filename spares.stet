// The parts and supplies that a task uses up.

pub module

import ./schedule { Name }

pub type Count = Int where 1 <= it <= 1000

pub data Spare { name: Name, count: Count }
