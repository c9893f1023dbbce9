import ./reading { complaints, unequal_spans }

test "a vehicle has to be whole, and has nothing but axles" {
  expect complaints(
    "{unequal_spans}axles 5\nvehicle A\nvehicle B\naxles 1 2\nvehicle C\naxles 1\nudl 5\nvehicle D\naxles 1\naxles 2\ncase E = A"
  )
    == [
      "4, axles: This has to come under a “vehicle” line.",
      "5, vehicle: This vehicle needs a line such as “axles 60 120”.",
      "7, axles: The vehicle has 2 axles, so expected 1 spacing, but found 0.",
      "10, udl: A vehicle has only axles. Put a “case” line above this load.",
      "13, axles: This vehicle already has its axles.",
    ]
}
