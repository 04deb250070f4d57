// Puts a run into words for the installer.
import unicode
import ./failures { Failure }
import ./layout { Action, Layout }
import ./network { Network }
import ./simulator { Outcome }
import ./survey { Survey, Trial }
import ./timeline { Change }
import ./tree

pub fn timeline_entry(layout: Layout, tick: Size, change: Change) -> Text {
  what = match change {
    :event(action) => describe_action(layout, action)
    :tree_complete => "the tree is complete"
    :tree_broken => "the tree is broken"
    :new_root(node, root) => "switch {layout.ids[node]} takes {root} as root"
    :link_in_use(link) => "link {link_name(layout, link)} starts carrying traffic"
    :link_out_of_use(link) => "link {link_name(layout, link)} stops carrying traffic"
  }

  "tick {tick}: {what}\n"
}

fn describe_action(layout: Layout, action: Action) -> Text {
  match action {
    :crash(node) => "switch {layout.ids[node]} crashes"
    :restart(node) => "switch {layout.ids[node]} restarts"
    :cut(link) => "link {link_name(layout, link)} is cut"
    :mend(link) => "link {link_name(layout, link)} is mended"
  }
}

fn link_name(layout: Layout, link: Size) -> Text {
  cable = layout.cables[link]
  name = "{layout.ids[cable.first]}-{layout.ids[cable.second]}"
  if cable.parallel_number == 1 { name } else { "{name} cable {cable.parallel_number}" }
}

// The switches and the links as the run left them, and then the verdict.
pub fn summary(layout: Layout, outcome: Outcome) -> Text {
  counts = outcome.counts
  sections = [
    switch_table(outcome.network),
    link_table(layout, outcome.network),
    "Messages: {counts.sent} sent, {counts.lost} lost at random, {counts.repeated} repeated.\n"
      + verdict(layout, outcome),
  ]

  "\n" + sections.join("\n")
}

fn switch_table(network: Network) -> Text {
  var rows: List<List<Text>> = [["switch", "root", "cost", "via"]]
  for at, node in network.nodes {
    rank = tree.rank_of(network, at)
    via = match tree.uplink_of(network, at) {
      some(hop) => "{network.nodes[network.target(hop)].switch.id}"
      none => "-"
    }

    id = "{node.switch.id}"
    rows.push(if node.is_up { [id, "{rank.root}", "{rank.cost}", via] } else { [id, "down"] })
  }

  unicode.format_table(rows, [:left, :left, :right])
}

fn link_table(layout: Layout, network: Network) -> Text {
  var rows: List<List<Text>> = [["link", "cost", "state"]]
  for at, link in network.links {
    rows.push([link_name(layout, at), "{link.cost}", link_state(network, at)])
  }

  unicode.format_table(rows, [:left, :right])
}

fn link_state(network: Network, link: Size) -> Str {
  claim (result == "forwarding") == network.carries_traffic(link)

  if network.carries_traffic(link) { return "forwarding" }
  if network.is_working(link) { return "blocked" }
  if network.links[link].is_cut { "cut" } else { "switch down" }
}

fn verdict(layout: Layout, outcome: Outcome) -> Text {
  claim result.starts_with("NOT SETTLED") == (outcome.verdict is not :settled(_))

  :settled(tick) = outcome.verdict else {
    why = if outcome.verdict is :fragile {
      "since links in use may keep timing out and breaking this tree"
    } else {
      "so the tables show only the last moment"
    }

    return "NOT SETTLED after {outcome.ticks} ticks, {why}. {advice(layout, outcome)}\n"
  }

  roots = tree.root_count(outcome.network)
  if roots == 0 { return "Every switch is down.\n" }
  shape = if roots == 1 { "one tree" } else { "{roots} separate trees" }
  "Settled at tick {tick}, as {shape}.\n"
}

// What to do about a run that didn't settle.
fn advice(layout: Layout, outcome: Outcome) -> Text {
  link = outcome.dead_link() else return "Try a longer --timeout or a shorter --hello."
  "Link {link_name(layout, link)} loses every message, so no timer can help."
}

// The plain run's verdict, a row for each trial, and the totals.
pub fn survey_summary(layout: Layout, survey: Survey) -> Text {
  var rows: List<List<Text>> = [["failure", "interrupted", "outage", "cut off"]]
  for trial in survey.trials { rows.push(trial_row(layout, trial)) }
  sections = [
    verdict(layout, survey.plain) + "Each failure is tried alone, at tick {survey.tick}.\n",
    unicode.format_table(rows, [:left, :right, :right]),
    "Failures: {survey.trials.size} tried, {survey.weak_point_count()} cut off a switch, "
      + "{survey.unsettled_count()} not settled.\n",
  ]

  sections.join("\n")
}

fn trial_row(layout: Layout, trial: Trial) -> List<Text> {
  claim if trial.recovery is none {
    result.size == 4
      and result[3].starts_with("NOT SETTLED")
      and (result[3] == "NOT SETTLED") == trial.cut_off.is_empty()
  }

  name = failure_name(layout, trial.failure)
  ids = trial.cut_off.map(node => "{layout.ids[node]}").join(" ")
  recovery = trial.recovery else {
    remark = if trial.cut_off.is_empty() { "NOT SETTLED" } else { "NOT SETTLED, cuts off {ids}" }
    return [name, "?", "?", remark]
  }

  cut_off = if trial.cut_off.is_empty() { "-" } else { ids }
  [name, "{recovery.interrupted}", "{recovery.outage}", cut_off]
}

// As a layout would have it after `at TICK`. There, even the first of several cables needs a
// number.
fn failure_name(layout: Layout, failure: Failure) -> Text {
  match failure {
    :crash(node) => "crash {layout.ids[node]}"
    :cut(link) => {
      cable = layout.cables[link]
      name = "cut {layout.ids[cable.first]} {layout.ids[cable.second]}"
      if layout.is_one_of_several(cable) { "{name} cable {cable.parallel_number}" } else { name }
    }
  }
}
