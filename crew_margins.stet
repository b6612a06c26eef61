// Works out how much delay each planned airline duty can absorb before it breaks a working-time
// limit, and which limit breaks first.

pub module

import ./core/duties
import ./core/limits
import ./core/lines
import ./core/margins
import ./core/rosters
import ./core/tables
import ./core/verdicts

must only panic explicitly

pub type TimeOfDay = duties.TimeOfDay
pub type Minutes = duties.Minutes
pub type YearMinutes = duties.YearMinutes
pub type Flight = duties.Flight
pub type Recent = duties.Recent
pub type Duty = duties.Duty
pub type BadDuty = duties.BadDuty
pub type WindowPair = duties.WindowPair

pub type Band = tables.Band
pub type MoreFlights = tables.MoreFlights
pub type Table = tables.Table
pub type BadTable = tables.BadTable
pub type DelaySpent = limits.DelaySpent
pub type Discretion = limits.Discretion
pub type Limit<T> = limits.Limit<T>
pub type Limits = limits.Limits

pub type Rule = limits.Rule
pub type Verdict = verdicts.Verdict

pub type Roster = rosters.Roster
pub type BadLine = lines.BadLine
pub type Margins = margins.Margins
