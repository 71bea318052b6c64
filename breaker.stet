// Halts a media stream once its loss and its round-trip time have both stayed excessive for a full
// window of reports.

pub module

import ./counts
import ./report

pub type RoundTrip = counts.RoundTrip

pub type Fraction = report.Fraction

pub type Thresholds = counts.Thresholds
pub type Window = counts.Window
