import ./samples { earlier_week }

// Each line is "work_week,hours,rate,amount".
fn side_of(lines: [Text]) -> Side {
  var result = Side.new()
  if lines.is_empty() { return result }
  for line in samples.this_run(lines.map(line => "North,Acme,W1,Basic,{line}")).lines {
    result.add(line)
  }

  result
}

// Names the causes that aren't zero.
fn causes(last: [Text], this: [Text], standing: Standing = :stayer) -> Text {
  found = Bridge.between(side_of(last), side_of(this), standing, Lot {})
  Cause.all
    .filter(cause => found.amount(cause) != 0)
    .map(cause => "{cause.name} {found.amount(cause)}")
    .join(", ")
}

test "extra hours are priced at the old rate, and the rest is the rate" {
  expect causes([",40,15,600"], [",44,15,660"]) == "hours 60.00"
  expect causes([",40,15,600"], [",40,16,640"]) == "rates 40.00"
  expect causes([",40,15,600"], [",44,16,704"]) == "hours 60.00, rates 44.00"
  expect causes([",40,15,600"], [",30,20,600"]) == "hours -150.00, rates 150.00"
  expect causes([",3,,10"], [",2,,10"]) == "hours -3.33, rates 3.33"
}

test "rounding leaves no stray cent under a cause that didn't change" {
  expect causes([",0.5,15.33,7.67"], [",40,15.33,613.20"]) == "hours 605.53"
  expect causes([",0.5,15.33,7.67", ",-0.5,15.33,-7.66"], [",40,15.33,613.20"]) == "hours 613.19"
  expect causes([",37.5,15.33,574.87"], [",37.5,16,600"]) == "rates 25.13"
}

test "work that begins or ends is hours" {
  expect causes([], [",4,22.5,90"]) == "hours 90.00"
  expect causes([",4,22.5,90"], []) == "hours -90.00"
}

test "several lines on a side are added up" {
  expect causes([",20,15,300", ",20,17,340"], [",20,17,340", ",20,15,300"]) == ""
  expect causes([",40,15,600"], [",40,15,600", ",-40,15,-600", ",38,15,570"]) == "hours -30.00"
}

test "the rate is the average of the rates that still have hours, once each is netted" {
  expect causes([",40,15,600", ",-40,15,-600", ",40,20,800"], [",30,20,600"]) == "hours -200.00"
  expect causes([",30,15,450", ",-20,15,-300", ",10,21,210", ",-5,30,-150"], [",25,18,450"])
    == "hours 180.00, rates 60.00"
  expect causes([",-40,15,-600", ",10,20,200"], []) == "hours 600.00, rates -200.00"
}

test "a line that states no rate counts if its own hours are positive" {
  expect causes([",-40,,-600", ",41,,820"], [",40,20,800"]) == "hours 780.00, rates -200.00"
}

test "if no hours are still booked, the rate is the average of the reversals" {
  expect causes([",-10,15,-150", ",-10,,-210"], [",5,30,150"]) == "hours 450.00, rates 60.00"
}

test "payroll's rounding isn't a rate, however little a reversal leaves" {
  expect causes([",40,15.33,613.20", ",-39.99,15.33,-613.05"], [",40.01,16,640.16"])
    == "hours 613.20, rates 26.81"
}

test "a miscalculated amount shows up under rates" {
  expect causes([",40,15,600"], [",41,15,6150"]) == "hours 15.00, rates 5535.00"
  expect causes([",40,15,60"], []) == "hours -600.00, rates 540.00"
  expect causes([",20,15,3000", ",20,17,340"], [",10,16,160"]) == "hours -480.00, rates -2700.00"
}

test "a line that's one cent out, or states no rate, is taken as paid" {
  expect causes([], [",4,22.5,90.01"]) == "hours 90.01"
  expect causes([], [",4,22.5,90.02"]) == "hours 90.00, rates 0.02"
  expect causes([",40,,6000"], [",20,15,300"]) == "hours -3000.00, rates -2700.00"
}

test "a miscalculated amount stays whole for a starter, a leaver or back pay" {
  expect causes([], [",10,15,1500"], :starter) == "starters 1500.00"
  expect causes([",10,15,1500"], [], :leaver) == "leavers -1500.00"
  expect causes([], ["{earlier_week},10,15,1500"]) == "corrections 1500.00"
}

test "pay without hours is under rates, and doesn't distort the hourly rate" {
  expect causes([], [",,,200"]) == "rates 200.00"
  expect causes([",10,15,150", ",,,100"], [",20,16,320"]) == "hours 150.00, rates -80.00"
}

test "so is pay for no hours at a stated rate, whether or not it's a flat fee" {
  expect causes([",40,15,600"], [",0,15,600"]) == "hours -600.00, rates 600.00"
  expect causes([], [",,,50", ",0,0,60", ",,75,75", ",0,80,-80"]) == "rates 105.00"
}

test "back pay is a correction, even for a starter or a leaver" {
  back_pay = "{earlier_week},8,15,120"
  expect causes([",40,15,600"], [",40,15,600", back_pay]) == "corrections 120.00"
  expect causes([",40,15,600", back_pay], [",40,15,600"]) == "corrections -120.00"
  expect causes([], [",40,15,600", back_pay], :starter) == "starters 600.00, corrections 120.00"
  expect causes([",40,15,600"], [back_pay], :leaver) == "leavers -600.00, corrections 120.00"
}

test "taking back a miscalculated line is a correction, and its excess stays under rates" {
  this = [",40,15,600"] + ["-40,15,-6000", "40,15,600"].map(line => "{samples.last_week},{line}")
  expect causes([",40,15,6000"], this) == "rates -5400.00, corrections -5400.00"
}

test "an absurd rate is refused" {
  expect causes([",0.0001,,1000000000"], [",{each(1, 1000000)},,1"]) fails RateTooHigh {}
  expect causes([], [",0.0001,,1000000000", ",-1000000,15,-15000000"]) fails RateTooHigh {}
}

const unrated = ",40,,6000"
const reversal = ",-40,,-6000"

test "a line that states no rate and its exact reversal give no rate" {
  last: List<Text> = [unrated, reversal, ",40,,600"]
  expect causes(last, [",45,,675"]) == "hours 75.00"
  expect causes(last, [",45,,900"]) == "hours 75.00, rates 225.00"
  expect causes([",40,,600"], last) == ""
}

test "they cancel one for one" {
  last: List<Text> = [",20,,500", ",20,,500", ",-20,,-500", ",20,,300"]
  expect causes(last, [",41,,820"]) == "hours 20.00"
  expect causes([",40,,600"], last) == "rates 200.00"
  expect causes([unrated, reversal, reversal], [",-39,,-5850"]) == "hours 150.00"
}

test "a reversal for another day, or of other hours or another amount, cancels nothing" {
  expect causes([unrated, "2027-01-02,-40,,-6000", ",40,,600"], [",45,,675"])
    == "hours 412.50, rates -337.50"
  expect causes([unrated, ",-40,,-5999", ",40,,600"], [",45,,675"]) == "hours 412.50, rates -338.50"
  expect causes([unrated, ",-39,,-6000", ",40,,600"], [",45,,675"]) == "hours 330.00, rates -255.00"
}

test "lines that cancel don't even change the rounding" {
  expect causes([",0.5,15.33,7.67", unrated, reversal], [",40,15.33,613.20"]) == "hours 605.53"
  expect causes([",0.25,15.02,3.76"], [",40,15.03,601.20", unrated, reversal])
    == causes([",0.25,15.02,3.76"], [",40,15.03,601.20"])
}

test "a reversed line that states a rate still has the pair priced by its stated rates" {
  expect causes([",0.25,15.02,3.76", ",1,9,9", ",-1,9,-9"], [",40,15.03,601.20"])
    == "hours 597.05, rates 0.39"
}
