// The steps behind the claims on the minimum.

part of minimum

// If no account owes a claimant more than its namesake in another list, nor do they all together.
pub proof fn owed_no_more(group: RoleGroup, less: [Account], more: [Account], name: Text) {
  require less.all_distinct(account => account.id())
  require every account in less {
    counted(group, account, name) == 0 or any other in more {
      other.id() == account.id() and account.owed_to(name) <= other.owed_to(name)
    }
  }

  claim owed_on(group, less, name) <= owed_on(group, more, name)

  spec ids = less.map(account => account.id())
  sum_by_key(more, other => other.id(), other => counted(group, other, name), ids)
  prove every account in less {
    counted(group, account, name)
      <= more.sum(other => if other.id() == account.id() { counted(group, other, name) } else { 0 })
  }
}
