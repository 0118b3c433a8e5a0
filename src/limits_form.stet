// The form in which an admin gives a machine's travel limits.
import error
import markup { Html }
import server/http
import ./axes { Axis, Limits, Microns, Travel }
import ./layout

pub data LimitsForm is http.Form {
  x_min: Microns?,
  x_max: Microns?,
  y_min: Microns?,
  y_max: Microns?,
  z_min: Microns?,
  z_max: Microns?,
  u_min: Microns?,
  u_max: Microns?,
  v_min: Microns?,
  v_max: Microns?,
  w_min: Microns?,
  w_max: Microns?,
}

fn LimitsForm.ends(self, axis: Axis) -> (Microns?, Microns?) {
  match axis {
    :x => (@x_min, @x_max)
    :y => (@y_min, @y_max)
    :z => (@z_min, @z_max)
    :u => (@u_min, @u_max)
    :v => (@v_min, @v_max)
    :w => (@w_min, @w_max)
  }
}

pub fn LimitsForm.limits(self) -> Limits {
  claim if succeeds {
    has_ends(result.get(:x), @x_min, @x_max)
      and has_ends(result.get(:y), @y_min, @y_max)
      and has_ends(result.get(:z), @z_min, @z_max)
      and has_ends(result.get(:u), @u_min, @u_max)
      and has_ends(result.get(:v), @v_min, @v_max)
      and has_ends(result.get(:w), @w_min, @w_max)
  }

  claim succeeds == @makes_sense()

  var limits = Limits()
  for axis in Axis.all {
    match @ends(axis) {
      (none, none) => {}
      (some(min), some(max)) if min <= max => limits[axis] = Travel { min, max }
      else => fail error.bad_request("Axis {axis.letter} needs both limits, with the lowest first.")
    }
  }

  error.check(not limits.is_empty(), "Give the travel limits of at least one axis.")
  limits
}

// Each axis has both ends in order or neither, and at least one has both.
spec fn LimitsForm.makes_sense(self) -> Bool {
  Axis.all.any(axis => @ends(axis) != (none, none)) and every axis: Axis {
    @ends(axis) == (none, none) or (@ends(axis) is (some(min), some(max)) and min <= max)
  }
}

spec fn has_ends(travel: Travel?, min: Microns?, max: Microns?) -> Bool {
  travel?.min == min and travel?.max == max
}

pub fn fields(limits: Limits) -> Html {
  rows = Axis.all.map(axis => row(axis, limits.get(axis)))
  """
    <p>Leave both limits blank for an axis that the machine doesn't have.</p>
    <table>
      <thead><tr><th>Axis</th><th>Lowest (µm)</th><th>Highest (µm)</th></tr></thead>
      <tbody>{rows}</tbody>
    </table>
    """
}

fn row(axis: Axis, travel: Travel?) -> Html {
  lowest = layout.microns_input("{axis.name}_min", "Lowest {axis.letter}", travel?.min)
  highest = layout.microns_input("{axis.name}_max", "Highest {axis.letter}", travel?.max)
  "<tr><th>{axis.letter}</th><td>{lowest}</td><td>{highest}</td></tr>"
}
