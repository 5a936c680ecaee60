// One server's copy of one roster.
//
// In each new view, a copy starts out unusable. If the view has a majority of the roster's votes,
// the copy collects a report from every copy in the view, itself included, and keeps the newest.
import ./district { Names, Roster, ServerId, outvotes_the_rest }
import ./membership { View }

// The version is the number of committed transactions that have written the roster.
pub data Content { version: Int, names: Names }

// What a server's copy held once it had entered a view.
pub data Report { server: ServerId, view_number: Int, content: Content }

pub type Status = no_majority | refreshing | usable

pub type Replica {
  pub readonly server: ServerId,
  pub readonly roster: Roster,
  pub readonly view: View,
  pub readonly status: Status,
  pub readonly content: Content,
  pub readonly reports: List<Report> = [],
}
  // Rule 1: a copy is usable only in a view that holds a majority of the roster's votes.
  claim (@status != :no_majority) == outvotes_the_rest(@view.members, @roster.holders)

  // Rule 2: a usable copy has heard, in this view, from every copy that's in it, and none is newer.
  claim if @status == :usable {
    every holder in @roster.holders {
      if @view.members.has(holder.server) { @reports.any(report => report.server == holder.server) }
    }
  }
  claim every report in @reports {
    report.view_number == @view.number and report.content.version <= @content.version
  }

fn status_on_entering(view: View, roster: Roster) -> Status {
  if roster.has_majority(view.members) { :refreshing } else { :no_majority }
}

pub fn Replica.new(server: ServerId, roster: Roster, view: View) -> Replica {
  content = Content { version: 0, names: roster.initial }
  Replica { server, roster, view, status: status_on_entering(view, roster), content }
}

pub fn Replica.enter(edit self, view: View) {
  claim @view == view and @status != :usable and @content == old @content

  @view = view
  @status = status_on_entering(view, @roster)
  @reports.clear()
}

// Returns the servers whose reports this copy still needs.
pub fn Replica.awaited_reports(self) -> List<ServerId> {
  if @status != :refreshing { return [] }
  @roster.holders_in(@view.members).filter(server => not has_report(@reports, server))
}

fn has_report(reports: [Report], server: ServerId) -> Bool {
  reports.any(report => report.server == server)
}

// Returns this copy's report for a view, or none if it isn't in that view.
pub fn Replica.report(self, view_number: Int) -> Report? {
  if view_number != @view.number { return none }
  Report { server: @server, view_number, content: @content }
}

pub fn Replica.refresh_from(edit self, report: Report) {
  claim @view == old @view

  // A refresh never invents a roster, or goes back to an older one.
  claim @content == old @content
    or (@content == report.content and @content.version > old @content.version)

  if @status != :refreshing or report.view_number != @view.number { return }
  if has_report(@reports, report.server) { return }

  if report.content.version > @content.version { @content = report.content }
  @reports.push(report)
  if @roster.holders_in(@view.members).all(server => has_report(@reports, server)) {
    @status = :usable
  }
}
