// Records a live control over a value's timeline.

pub module

import ./curve as curves
import ./points

pub type Time = points.Time
pub type Point = points.Point
pub type Curve = curves.Curve
pub type BadCurve = curves.BadCurve
pub type Edit = curves.Edit
pub type StaleEdit = curves.StaleEdit
