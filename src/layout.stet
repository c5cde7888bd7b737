// Says where each part of the picture goes on the page, in pixels.
//
// From left to right are the heights' labels, the flue, the bands' labels and the chart. The
// heading is above them, and the stove, the key and the warning are below. A flue in stretches also
// gets a margin for their labels, left of x = 0, which surroundings.stet sizes and fills.
import ./axis { Axis }
import ./cells { Millimeters }

pub const page_width = 900.0

// This is a whole number of the screen's rows at the usual zooms, or Chromium would stretch the
// picture to make it one.
pub const page_height = 840.0

// The heading and the warning start this far from the paper's left edge, margin and all.
pub const caption_indent = 30.0
pub const max_caption_width = 860.0

// The heights' lines run from here, behind the flue, to the chart's right edge.
pub const grid_left = 84.0
pub const height_labels_right = grid_left - 6.0

// The flue's width isn't drawn to the same scale as its height.
pub const flue_center = 200.0
pub const bore_width = 84.0
pub const bore_left = flue_center - bore_width / 2.0
pub const bore_right = flue_center + bore_width / 2.0
pub const max_wall_width = 56.0

// A stretch's air is a panel behind the flue, from `grid_left` to here.
pub const air_right = 310.0

// A band has a thin bar beside the flue, and then its label. A label that may have been moved
// starts further right, to leave room for the leader, which is the line that joins it to its bar.
pub const band_bar_left = 314.0
pub const band_bar_width = 4.0
pub const band_bar_right = band_bar_left + band_bar_width
pub const band_label_left = 326.0
pub const leader_right = 335.0
pub const moved_label_left = 338.0
pub const band_label_height = 36.0

// The key is as wide as the chart.
pub const chart_left = 470.0
pub const chart_right = 870.0

// Every flue runs between these rows, and so does its chart.
pub const flue_top = 140.0
pub const flue_bottom = 640.0

pub const legend_baseline = flue_bottom + 46.0
pub const key_top = flue_bottom + 86.0

// Returns the axis that the flue, its bands and the chart share.
pub fn heights(flue_height: Millimeters) -> Axis {
  Axis { low: 0, high: flue_height, start: flue_bottom, end: flue_top }
}
