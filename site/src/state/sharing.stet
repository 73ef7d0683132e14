// A link carries a whole plan after its "#".
import browser
import json
import router
import ../rules/plan { Plan }
import ./desk
import ./notices

pub action copy_link() {
  skip if running

  address = browser.window.location.href
  link = "{address.cut('#').0}#{json.encode(desk.plan).percent_encode()}"
  if await Clipboard.write(link) {
    notices.show("A link to this plan is on your clipboard.", kind: :success)
  } else {
    notices.show("This browser wouldn’t copy the link.", kind: :error)
  }
}

task open_link {
  restart on router.fragment()

  shared = router.fragment()
  if shared.is_empty() { return }
  if json.try_decode<Plan>(shared) is some(plan) {
    if plan != desk.plan {
      notices.show("This is the plan from the link. Undo brings back the one before.")
    }

    desk.adopt(plan)
  } else {
    notices.show("That link has no plan that can be read, so yours is unchanged.", kind: :warning)
  }

  // If the plan stayed in the address, a reload would put it back over any later changes.
  router.replace("#")
}
