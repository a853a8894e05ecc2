// Builds graphs in which each node has a requested number of links, explains impossible requests,
// and rewires graphs without changing those numbers.

pub module

import ./feasibility
import ./graph
import ./request

pub type Degrees = request.Degrees

pub type Graph = graph.Graph
pub type Edge = graph.Edge
pub type Shape = graph.Shape
pub type BadEdge = graph.BadEdge

pub type Violation = feasibility.Violation
pub type OutOfRange = feasibility.OutOfRange
pub type DegreeKind = feasibility.DegreeKind
pub type Shortfall = feasibility.Shortfall

// Returns the rule that these degrees break, or none if some graph has them.
pub fn check(degrees: Degrees) -> Violation? { feasibility.check(degrees) }
