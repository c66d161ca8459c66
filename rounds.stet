// Chooses which stops to visit, and in what order, when there is time for only some.

pub module

import ./planner/omission
import ./planner/problem as problems
import ./planner/round
import ./planner/timetable

pub const max_time = problems.max_time

pub type Time = problems.Time
pub type Window = problems.Window
pub type Stop = problems.Stop
pub type Finish = problems.Finish
pub type Travel = problems.Travel
pub type Problem = problems.Problem
pub type Invalid = problems.Invalid
pub type Visit = timetable.Visit
pub type Omission = omission.Omission
pub type Insertion = omission.Insertion
pub type Round = round.Round
