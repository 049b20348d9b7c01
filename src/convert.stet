// Turns an export into finished articles: write/ lays them out, and check/ then reads them back.
import ./check/verify
import ./export { Export }
import ./output { Count, Limits, Page }
import ./plan { Plan }
import ./write/layout

// The flows' own articles come first, in order, and then the planned ones.
pub fn convert(
  export: Export,
  limits: Limits,
  min_shared: Count,
  plan: Plan = Plan {},
) -> List<Page> {
  claim if succeeds { verify.are_faithful(result, export, plan, limits) }

  pages = layout.lay_out(export, plan, limits, min_shared)
  verify.verify(export, limits, pages, plan)
  pages
}
