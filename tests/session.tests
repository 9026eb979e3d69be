// An extractor along with the bits that it has given out, which is what most tests look at.

import ../fairbits { Dependence, Extraction, Extractor, Halted, Options, Warning, Yield }

pub data Session { extractor: Extractor, bits: List<Bool> = [] }

pub fn Session.new(dependence: Dependence, options: Options = Options {}) -> Session {
  Session { extractor: Extractor(dependence, options) }
}

pub fn Session.push(edit self, symbols: [Int]) { @extractor.push(symbols, edit @bits) }
pub fn Session.finish(edit self) { @extractor.finish(edit @bits) }
pub fn Session.reset(edit self) { @extractor.reset() }
pub fn Session.take_back(edit self, count: Size) { @extractor.take_back(count) }

pub fn Session.yield(self) -> Yield { @extractor.yield }
pub fn Session.halted(self) -> Halted? { @extractor.halted }
pub fn Session.warnings(self) -> List<Warning> { @extractor.warnings() }

// What it has given, to compare with what `extract` gives.
pub fn Session.extraction(self) -> Extraction {
  Extraction { bits: @bits, yield: @yield(), warnings: @warnings() }
}

// All that a caller can see.
pub data Outcome { bits: List<Bool>, yield: Yield, halted: Halted?, warnings: List<Warning> }

pub fn Session.outcome(self) -> Outcome {
  Outcome { bits: @bits, yield: @yield(), halted: @halted(), warnings: @warnings() }
}

// Pushes every chunk and finishes, whether or not a check trips.
pub fn outcome_of(chunks: [List<Int>], dependence: Dependence, options: Options) -> Outcome {
  var session = Session(dependence, options)
  for chunk in chunks {
    session.push(chunk) catch _ {}
  }

  session.finish() catch _ {}
  session.outcome()
}
