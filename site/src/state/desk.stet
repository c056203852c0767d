// The tune that's in the basin, and how deep the water is.
import ../music/samples
import ../rules/soak { soak }

pub var tune = samples.disguise
pub var depth = 0

pub live levels = soak(@tune)
pub live deepest = @levels.size - 1
pub live dry = @levels[0]
pub live level = @levels[@depth]

pub fn fill_to(wanted: Int) { @depth = wanted.clamp(0, @deepest) }
