// Plans herd moves that let every paddock recover, even when herds split, merge or are renamed.
pub module

import ./src/farm
import ./src/grass
import ./src/herds
import ./src/moves
import ./src/pasture
import ./src/planner
import ./src/plans
import ./src/report
import ./src/seasons
import ./src/units

// A plan in which herds run short is still a plan. This only fails for a mistake in the farm.
pub fn plan(farm: Farm) -> Plan fails FarmError { planner.plan(farm) }

// Lays a plan out as the tables that the command prints.
pub fn render(plan: Plan) -> Text { report.render(plan) }

// What you supply.
pub type Farm = farm.Farm
pub type Paddock = farm.Paddock
pub type Season = farm.Season
pub type StartingHerd = farm.StartingHerd
pub type Regrouping = herds.Regrouping
pub type Split = herds.Split
pub type Merge = herds.Merge
pub type Rename = herds.Rename
pub type MergedNames = herds.MergedNames
pub type Move = farm.Move

// What can be wrong with it.
pub type FarmError = farm.FarmError
pub type HerdError = herds.HerdError
pub type MoveError = farm.MoveError

// What you get.
pub type Plan = plans.Plan
pub type Stay = plans.Stay
pub type Grazed = plans.Grazed
pub type Shortfall = plans.Shortfall
pub type LeftOutMove = moves.LeftOutMove
pub type LeftOutReason = moves.LeftOutReason

// The daily record that a plan's stays and shortfalls come from. Callers can only read it.
pub type Pasture = pasture.Pasture
pub type Field = grass.Field
pub type Grazing = grass.Grazing
pub type Seasons = seasons.Seasons
pub type Period = seasons.Period
pub type Ration = pasture.Ration
pub type Place = pasture.Place
pub type Visit = pasture.Visit
pub type HerdId = herds.HerdId

// The quantities in all of those.
pub type Kg = units.Kg
pub type Head = units.Head
pub type Appetite = units.Appetite
pub type Name = units.Name
pub type Hectares = units.Hectares
pub type Area = units.Area
pub type KgPerHectare = units.KgPerHectare
pub type Cover = units.Cover
pub type RestDays = units.RestDays
pub type StayDays = units.StayDays
pub type Percent = units.Percent
pub type Day = units.Day
