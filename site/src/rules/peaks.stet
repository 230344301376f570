// When a job's loads are largest, and how large they get. A peak is the largest over time,
// while the worst case is the largest over the true weights.
part of review

// What to find the peak of. A closure would do, but is slower, and each problem's peak is found
// whenever the playhead moves.
type Figure = force(Basis) | worst_hoisted

// The first of these seconds that has the largest turning force.
pub fn Review.peak_second(self, first: Int, last: Int, basis: Basis) -> Int {
  require 0 <= first <= last < @readings.size
  claim first <= result <= last
  claim every second in first..=last {
    @readings[second].force(basis) <= @readings[result].force(basis)
  }

  @first_largest(first, last, :force(basis))
}

pub fn Review.peak(self, first: Int, last: Int, basis: Basis) -> Torque {
  require 0 <= first <= last < @readings.size

  @readings[@peak_second(first, last, basis)].force(basis)
}

// The largest load that's over this one's limit at any time in the job, or 0 if none is.
pub fn Review.peak_overload(self, carrier: Carrier) -> Int {
  spec entered = @plan.setup.limits
  claim every reading in @readings {
    if reading.overloads(carrier, entered) { 0 < reading.load_on(carrier) <= result }
  }

  claim result == 0 or any reading in @readings {
    reading.overloads(carrier, entered) and reading.load_on(carrier) == result
  }

  var largest = 0
  for reading in @readings {
    if reading.overloads(carrier, @plan.setup.limits) {
      largest = max(largest, reading.load_on(carrier))
    }
  }

  largest
}

// The second that shows a finding best, which for a load is that of its peak.
pub fn Review.second_to_show(self, finding: Finding) -> Int {
  require 0 <= finding.first <= finding.last < @readings.size
  claim finding.first <= result <= finding.last
  claim every reading in @readings[finding.first..finding.last + 1] {
    match finding.problem {
      :skipped(_, _) | :left_on_hoist(_) => true
      :unsafe_pull(_) | :overload(:holder(_)) | :ends_unbalanced =>
        reading.worst_torque <= @readings[result].worst_torque
      :overload(:hoist) => reading.worst_hoisted <= @readings[result].worst_hoisted
    }
  }

  match finding.problem {
    :skipped(_, _) | :left_on_hoist(_) => finding.first
    :unsafe_pull(_) | :overload(:holder(_)) | :ends_unbalanced =>
      @peak_second(finding.first, finding.last, :at_worst)
    :overload(:hoist) => @first_largest(finding.first, finding.last, :worst_hoisted)
  }
}

// The first of these seconds in which the figure is largest.
fn Review.first_largest(self, first: Int, last: Int, figure: Figure) -> Int {
  require 0 <= first <= last < @readings.size

  var peak = first, largest = figure.read(@readings[first])
  for second in first..=last {
    invariant largest == figure.read(@readings[peak])

    now = figure.read(@readings[second])
    if now > largest { (peak, largest) = (second, now) }
  }

  peak
}

fn Figure.read(self, reading: Reading) -> Int {
  match self {
    :force(basis) => reading.force(basis)
    :worst_hoisted => reading.worst_hoisted
  }
}
