// Gives several parties their own portions of one reservoir, and runs it a month at a time.
//
// Make a `Reservoir` from an `Agreement`. Its `advance` runs a `Month` and returns a `Statement`,
// and `Totals` adds statements up.

pub module

import ./src/reservoir/agreement
import ./src/reservoir/curve
import ./src/reservoir/division
import ./src/reservoir/drought
import ./src/reservoir/reservoir
import ./src/reservoir/statement
import ./src/reservoir/totals
import ./src/reservoir/units

// The terms, and why they may be refused.
pub type Agreement = agreement.Agreement
pub type Party = agreement.Party
pub type Reserve = agreement.Reserve
pub type Point = curve.Point
pub type DroughtPlan = drought.DroughtPlan
pub type Stage = drought.Stage
pub type Trigger = drought.Trigger
pub type AgreementProblem = agreement.Problem
pub type CurveProblem = curve.Problem
pub type DroughtPlanProblem = drought.Problem

// Running a month.
pub type Reservoir = reservoir.Reservoir
pub type Division = division.Division
pub type Month = reservoir.Month
pub type MonthOfYear = drought.MonthOfYear
pub type RefusedMonth = reservoir.RefusedMonth
pub type MonthProblem = reservoir.MonthProblem
pub type WrongRequestCount = reservoir.WrongRequestCount  // This is RefusedMonth's older name.

// What happened in a month, and over a run.
pub type Statement = statement.Statement
pub type Account = statement.Account
pub type ReserveAccount = statement.ReserveAccount
pub type Totals = totals.Totals
pub type Tally = totals.Tally
pub type NotNextMonth = totals.NotNextMonth

// The quantities.
pub const max_volume = units.max_volume
pub type Volume = units.Volume
pub type Part = agreement.Part
pub type Measure = units.Measure
pub type Area = units.Area
pub type Depth = units.Depth
pub type AreaDepthPerVolume = units.AreaDepthPerVolume
