// Asks Python's calendar module about months. almanac.py answers the port.

pub type Year = Int where 1 <= it <= 9999  // These are the years that Python's dates have.
pub type Weekday = Int where 0 <= it <= 6  // Monday is 0.
pub type MonthLength = Int where 28 <= it <= 31

// Each list has an item for every month, in order. Flat lists cross quicker than records do.
pub data Months { first_weekdays: List<Weekday>, lengths: List<MonthLength> }

pub port Almanac {
  // Describes the months from January of the first year to December of the last.
  months(first_year: Year, last_year: Year) readonly -> Months
}
