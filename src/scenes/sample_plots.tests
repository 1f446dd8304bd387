// Plots that scenes in several files start from.
import ./helpers { add_plot, deed, deed_of, enter, transfer }

// Adds a plot that the town sold on 1900-01-01, for 25 and with no address.
pub fn plot_held_by(holder: Str, section: Str = "A", row: Int = 1, number: Int = 1) -> Int {
  plot = add_plot(section, row, number)
  expect enter(plot, deed("Town", holder, "1900-01-01", price: 25)).status() == 201
  plot
}

// The parties to the deed of `marsh_plot`, and to two that can follow it, for `deed_of`.
pub const to_marsh_heirs: Str = `"grantor":"Silas Marsh","grantees":[{"name":"Cy Marsh"},{"name":"Ann Marsh","address":"1 Oak St","parts":2},{"name":"Bo Marsh","address":"2 Oak St"}]`
pub const ann_to_bo: Str = `"grantor":"ann  MARSH","share":"2/12","grantee":"BO MARSH"`
pub const all_to_di: Str = `"grantors":["Town","Bo Marsh","Ann Marsh"],"grantee":"Di Fox"`

// Adds a plot of which Ann Marsh inherited half on 1950-01-01, and Bo and Cy a quarter each.
pub fn marsh_plot() -> Int {
  plot = plot_held_by("Silas Marsh", "Heirs")
  expect enter(plot, deed_of(to_marsh_heirs, "1950-01-01", price: 25)).status() == 201
  plot
}

pub const town_to_ann_and_bo: Str =
  `"grantor":"Town","grantees":[{"name":"Ann Lee"},{"name":"Bo Ray"}]`

// Adds a plot of which Ann Lee has had a quarter since 1970-01-01, and Bo Ray the rest.
pub fn plot_of_ann_and_bo() -> Int {
  plot = plot_held_by("Ann Lee")
  sale = deed("Ann Lee", "Bo Ray", "1970-01-01", price: 0, share: "3/4")
  expect transfer(plot, sale).status() == 201
  plot
}

pub const no_such_plot = 99

// Plot 4 was never sold, and plot 5's chain is broken.
pub fn fill_cemetery() {
  _ = plot_held_by("Zoë  Lee", "Old North", 10, 1)
  _ = plot_held_by("bo lee", "old north", 2, 1)
  _ = plot_held_by("Cy Ray", "East", 2, 1)
  _ = add_plot("Old North", 2, 2)
  broken = plot_held_by("Ann Lee", "Old North", 3, 1)
  _ = enter(broken, deed("Di", "Ed Lee", "1950-01-01", price: 25))
}

// In order of place, these are plots 4, 3, 5, 2, 1 and 6. Sorting by id, by a section's spelling or
// by a number's digits gives another order.
pub fn add_plots_out_of_order() {
  _ = plot_held_by("Ann", "East", 10, 1)
  _ = plot_held_by("ann", "EAST", 2, 10)
  _ = plot_held_by("ANN", "east", 2, 3)
  _ = plot_held_by("Ann", "east", 2, 2)
  _ = plot_held_by("ann", "East", 2, 9)
  _ = plot_held_by("ANN", "North", 1, 1)
}
