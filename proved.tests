import ./helpers { all_inputs, class_of, digits, is_fair, short_runs, spelled }

test "a session makes each kind of call" {
  options = Options { block_size: 4, limits: short_runs }
  symbols = digits("0110" + "1111" + "1001" + "1001" + "10")
  calls: List<Call> = [:push(4), :finish, :push(6), :recover, :push(2), :reset, :push(4), :recover]
  expect spelled(session(:independent, options, calls, symbols)) == "10"
  expect spelled(session(:independent, options, calls + [:push(9), :finish], symbols)) == "10110"
}

test "a stream stays fair if it's reset whenever it has halted" {
  dependence = each(Dependence.all)
  options = Options { method: each(fairbits.Method.all), block_size: 4, limits: short_runs }
  calls: List<Call> = [:push(5), :recover, :push(4), :recover, :push(4), :finish]
  expect is_fair(
    all_inputs(2, 13),
    input => class_of(input, dependence),
    input => session(dependence, options, calls, input),
  )
}

test "the laws about taking back have cases that succeed and cases that fail" {
  var start = Stream { extractor: Extractor(:independent, Options { block_size: 4 }), bits: [] }
  start.extractor.push(digits("011"), edit start.bits)
  expect push_and_take_back(start, digits("0101")).extractor.yield == start.extractor.yield
  expect push_and_take_back(start, digits("01010")) fails TooFarBack { count: 5, most: 0 }
  expect take_back_both_ways(start.extractor, 1, 2) is (some(twice), some(once))
    and twice.yield == once.yield
  expect take_back_both_ways(start.extractor, 2, 2) is (none, none)
}
