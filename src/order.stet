// Chooses the order of the boxes down each diagonal.
import graph
import ./outline { Outline }
import ./wiring

// Puts each activity's steps in the order in which they're drawn and numbered.
pub fn arrange(edit process: Outline) {
  for id in 0..process.activities.size {
    listed = process.activities[id].steps
    wired = wiring.connect(listed.map(step => process.activities[step]), Set(), process.bundles)
    var feeds = List.filled(listed.size, List<Int>())
    for link in wired.links {
      feeds[wired.ports[link.from].box].push(wired.ports[link.to].box)
    }

    process.activities[id].steps = flow_order(feeds).map(position => listed[position])
  }
}

// Each step comes after those that feed it, and otherwise the first in the list goes first. Only
// the author knows where a loop begins, so the steps of a loop keep their order in the list.
fn flow_order(feeds: [List<Int>]) -> List<Int> {
  loops = graph.Graph.of_lists(feeds).strongly_connected_components().labels
  var followers = List<List<Int>>(), latest_in_loop = Map<u32, Int>()
  for step, fed in feeds {
    followers.push(fed.filter(other => loops[other] != loops[step]))
    if latest_in_loop.get(loops[step]) is some(previous) { followers[previous].push(step) }
    latest_in_loop[loops[step]] = step
  }

  var waiting_for = List.filled(feeds.size, 0)
  for steps in followers {
    for step in steps { waiting_for[step] += 1 }
  }

  var ready = Heap<Int>(), order = List<Int>()
  for step, count in waiting_for {
    if count == 0 { ready.push(step, (a, b) => a < b) }
  }

  while ready.pop((a, b) => a < b) is some(step) {
    order.push(step)
    for follower in followers[step] {
      waiting_for[follower] -= 1
      if waiting_for[follower] == 0 { ready.push(follower, (a, b) => a < b) }
    }
  }

  if order.size != feeds.size { panic("the steps of a loop only wait for earlier ones") }
  order
}
