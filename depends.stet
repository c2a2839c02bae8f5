// Finds the loop-free network of dependencies that best explains a table of categorical records.

pub module

import ./records
import ./settings
import ./field_set

pub type FieldCount = field_set.FieldCount

pub type Records = records.Records
pub type RecordsError = records.RecordsError
pub type WrongSize = records.WrongSize
pub type CountTable = records.CountTable
pub type Cell = records.Cell
pub type Settings = settings.Settings
pub type Link = settings.Link
pub type Problem = settings.Problem
