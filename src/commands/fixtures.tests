// What the tests in this folder share. They run the real main and the real C code, on a simulated
// machine.
import server/scenarios { CommandResult }
import ../main

pub const small_batch = """
  report slip
  negatives brackets
  end
  report bill
  row -1 Fee
  total
  end
  """

pub const batch_with_resets = "report a\nlabel-width 8\nrow 1 x\nend\n"
  + "reset rw_running_sum\nreset rw_label_width\nreset rw_label_width\n"
  + "report b\nrow 2 y\ntotal\nend\nreport blank\neject\n"

pub const departments = """
  report pay Payroll
  label-width 16
  amount-width 9
  group Office
  row 2400 Clerk
  row 2150 Typist
  subtotal
  new-page
  group Works
  row 1800.50 Fitter
  subtotal
  total
  end\n
  """

pub fn with_tool(scene: fn()) {
  scenarios.run(main.main, autostart: false, files: [("small", small_batch)], scene)
}
