// Which of a setup's groups one run restores. The rest are only watched. It's never saved.
import ./setup { Goal, Goals }

// With no names, it has every group.
pub data Selection { names: Set<Text> = Set() }

// A magnet can't move without those that are linked to it, so one name picks its whole group.
pub fn Selection.has(self, goals: [Goal]) -> Bool {
  claim result == (@names.is_empty() or any goal in goals { @names.has(goal.magnet.name) })

  @names.is_empty() or goals.any(goal => @names.has(goal.magnet.name))
}

// Whether a magnet is in one of the chosen groups, which are those that the list has.
pub spec fn Selection.lists(self, groups: [Goals], name: Str) -> Bool {
  any goals in groups {
    @has(goals) and any goal in goals { goal.magnet.name == name }
  }
}
