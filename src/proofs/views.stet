// Why two servers never differ on who is in a numbered view.
part of cluster

proof fn views_agree(servers: [Server], district: District, one: View, other: View) {
  require is_district(servers, district)
  require is_true(:proposed(one), servers), is_true(:proposed(other), servers)
  require one.number == other.number
  claim one == other

  if servers.first_where(server => server.vouches_for(:proposed(one))) is some(leader) {
    if servers.first_where(server => server.vouches_for(:proposed(other))) is some(rival) {
      membership.one_view_for_each_number(leader.membership, one, rival.membership, other)
    }
  }
}

proof fn entered_views_agree(servers: [Server], district: District, entered: [View]) {
  require is_district(servers, district),
    every view in entered { is_true(:proposed(view), servers) }
  claim every one in entered {
    every other in entered {
      if one.number == other.number { one == other }
    }
  } by {
    // Both were proposed by the one leader that may use that number.
    views_agree(servers, district, one, other)
  }
}
