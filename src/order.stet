// Chooses the order of the boxes down each diagonal.
import graph
import ./outline { Activity, Outline, gives_numbers_once, is_tree }
import ./wiring

// Whether nothing has changed but the order of each activity's steps.
pub spec fn is_rearranged(now: [Activity], listed: [Activity]) -> Bool {
  now.size == listed.size and every id, activity in now {
    is_permutation(activity.steps, listed[id].steps)
      and identical(activity, Activity { ..listed[id], steps: activity.steps })
  }
}

pub proof fn stays_a_tree(now: [Activity], listed: [Activity]) {
  require is_rearranged(now, listed) and is_tree(listed)
  claim is_tree(now)
}

pub proof fn still_gives_numbers_once(now: [Activity], listed: [Activity]) {
  require is_rearranged(now, listed) and is_tree(listed) and gives_numbers_once(listed)
  claim gives_numbers_once(now)

  stays_a_tree(now, listed)
}

// Puts each activity's steps in the order in which they're drawn and numbered.
pub fn arrange(edit process: Outline) {
  claim is_rearranged(process.activities, old process.activities)
  claim identical(process.bundles, old process.bundles)

  var places = List.filled(process.activities.size, 0)
  for id in 0..process.activities.size {
    listed = process.activities[id].steps
    wired = wiring.connect(listed.map(step => process.activities[step]), Set(), process.bundles)
    var feeds = List.filled(listed.size, List<Int>())
    for link in wired.links {
      feeds[wired.ports[link.from].box].push(wired.ports[link.to].box)
    }

    // A sort can't lose or repeat a step, whatever places it's given.
    for place, position in flow_order(feeds) { places[listed[position]] = place }
    process.activities[id].steps.sort_by_int(step => places[step])
  }
}

// Each step comes after those that feed it, and otherwise the first in the list goes first. Only
// the author knows where a loop begins, so the steps of a loop keep their order in the list.
fn flow_order(feeds: [List<Int>]) -> List<Int> {
  loops = graph.Graph.of_lists(feeds).strongly_connected_components().labels
  var followers = List<List<Int>>(), latest_in_loop = Map<u32, Int>()
  for step, fed in feeds {
    followers.push(fed.filter(other => loops[other] != loops[step]))
    if latest_in_loop.get(loops[step]) is some(previous) { followers[previous].push(step) }
    latest_in_loop[loops[step]] = step
  }

  var waiting_for = List.filled(feeds.size, 0)
  for steps in followers {
    for step in steps { waiting_for[step] += 1 }
  }

  var ready = Heap<Int>(), order = List<Int>()
  for step, count in waiting_for {
    if count == 0 { ready.push(step, (a, b) => a < b) }
  }

  while ready.pop((a, b) => a < b) is some(step) {
    order.push(step)
    for follower in followers[step] {
      waiting_for[follower] -= 1
      if waiting_for[follower] == 0 { ready.push(follower, (a, b) => a < b) }
    }
  }

  if order.size != feeds.size { panic("the steps of a loop only wait for earlier ones") }
  order
}
