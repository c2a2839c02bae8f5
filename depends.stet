// Finds the loop-free network of dependencies that best explains a table of categorical records.

pub module

import ./records

pub type Records = records.Records
pub type RecordsError = records.RecordsError
pub type WrongSize = records.WrongSize
pub type CountTable = records.CountTable
pub type Cell = records.Cell
