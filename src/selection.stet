// Which of a setup's groups one run restores. The rest are only watched. It's never saved.
import ./setup { Goal }

// With no names, it has every group.
pub data Selection { names: Set<Text> = Set() }

// A magnet can't move without those that are linked to it, so one name picks its whole group.
pub fn Selection.has(self, goals: [Goal]) -> Bool {
  @names.is_empty() or goals.any(goal => @names.has(goal.magnet.name))
}
