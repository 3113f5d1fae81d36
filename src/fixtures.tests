// What the tests of several modules share.
import ./setup { Setup }

// A feed of pure A turns into B. With equal flows, the yield is B, and the carbon balance is A + B.
pub const setup_text = """
  reactor 1: Nickel
  reactor 2: Cobalt #2
  flush volume: 60
  carbon tolerance: 5
  readings: A B
  carbon_in = flow_in * 100
  carbon_out = flow_out * (A + B)
  yield = flow_out * B / flow_in
  conversion = 100 * B / (A + B)
  """

pub fn simple_setup() -> Setup {
  setup.parse(setup_text) catch e { panic("{e.reason}") }
}
