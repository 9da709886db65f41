// What dispatchers have to decide, and the tips behind it.
import json { Json }
import server/http { Request, Response, Staff }
import server/members { Members }
import server/verbs { Verbs }
import ./access
import ./advice { Advice }
import ./depot
import ./disputes { Dispute }
import ./note_views { NoteView, TemporaryView }
import ./paging { Page, Wanted }
import ./paths { Path }
import ./places { Places, PlaceView }
import ./review { Evidence, Proposal }
import ./room
import ./site_review { Outcome }
import ./state { database }
import ./weighing { Support }

pub fn add_routes(edit router: http.Router<Text>) {
  router.read("GET /places/:id/tips", tips_at)
  router.with(room.options, group => {
    group.read("GET /review", list)
    group.write("POST /places/:id/dismissals", dismiss)
  })
}

// `too_large` is left out unless it's true.
data SiteView is Json {
  site: PlaceView,
  too_large: Bool? = none,
  proposals: List<ProposalView> = [],
  contradictions: List<ContradictionView> = [],
  disputes: List<DisputeView> = [],
}

// Lists the streets and buildings that have something to decide, or are too large to review.
fn list(caller: Staff<Text>, request: Request, wanted: Wanted) -> Response {
  // Tips are aged by a time that this request has read off the clock.
  claim before site_review.of(_, _, _, at, _) {
    any Clock.now() returned time { at == time }
  }

  (dispatcher, people, now) = (access.dispatcher(caller), database.members(), Clock.now())
  calendar = depot.calendar()

  // The JSON is written inside the read, where long work doesn't hold up other requests.
  database.read(request, state => http.json_of(200, state.places.sites(wanted, site => {
    site_view(state.places, people, site, site_review.of(state, dispatcher, site, now, calendar))
  })))
}

// Is none if there's nothing to decide, and the site is then left out of the list.
fn site_view(places: Places, people: Members, site: Path, outcome: Outcome) -> SiteView? {
  claim (result is none)
    == (outcome is :reviewed(found)
      and found.standing.proposals.is_empty()
      and found.standing.contradictions.is_empty()
      and found.disputes.is_empty())

  // The dispatcher is shown each proposal, contradiction and dispute, and no others.
  claim if outcome is :reviewed(found) and result is some(shown) {
    shown.proposals.size == found.standing.proposals.size
      and every at, proposal in found.standing.proposals {
        shown.proposals[at].place == places.view(proposal.place)
          and shown.proposals[at].proposed.advice == proposal.grounds.support().advice
      }
  }

  claim if outcome is :reviewed(found) and result is some(shown) {
    shown.contradictions.size == found.standing.contradictions.size
      and every at, evidence in found.standing.contradictions {
        shown.contradictions[at].place == places.view(evidence.place)
      }
  }

  claim if outcome is :reviewed(found) and result is some(shown) {
    shown.disputes.size == found.disputes.size and every at, dispute in found.disputes {
      shown.disputes[at].place == places.view(dispute.place)
        and shown.disputes[at].temporary_note.id == dispute.note.id
    }
  }

  match outcome {
    :too_large => SiteView { site: places.view(site), too_large: true }
    :reviewed(found) if found.is_empty() => none
    :reviewed(found) => SiteView {
      site: places.view(site),
      proposals: found.standing.proposals.map(it => proposal_view(places, people, it)),
      contradictions: found.standing.contradictions.map(
        it => contradiction_view(places, people, it)
      ),
      disputes: found.disputes.map(it => dispute_view(places, people, it)),
    }
  }
}

data SupportView is Json { advice: Advice, drivers: List<Text>, weight: Int }

fn support_view(people: Members, support: Support) -> SupportView {
  drivers = support.sources.keys().map(id => name_of(people, id))
  SupportView { advice: support.advice, drivers: drivers.sorted(), weight: support.weight() }
}

data ProposalView is Json {
  place: PlaceView,
  proposed: SupportView,
  replaces: NoteView?,
  doors: List<PlaceView> = [],
  dissenting_doors: List<PlaceView> = [],
}

fn proposal_view(places: Places, people: Members, proposal: Proposal) -> ProposalView {
  var view = ProposalView {
    place: places.view(proposal.place),
    proposed: support_view(people, proposal.grounds.support()),
    replaces: proposal.replaces.map(note => note_views.of(places, note)),
  }

  if proposal.grounds is :doors(shared) {
    view.doors = shared.doors.map(door => places.view(door))
    view.dissenting_doors = shared.dissenting_doors.map(door => places.view(door))
  }

  view
}

data ContradictionView is Json {
  place: PlaceView,
  note: NoteView?,
  tips: List<SupportView>,
  doors_say: SupportView?,
}

fn contradiction_view(places: Places, people: Members, evidence: Evidence) -> ContradictionView {
  ContradictionView {
    place: places.view(evidence.place),
    note: evidence.note.map(note => note_views.of(places, note)),
    tips: weighing.tally(evidence.own).map(side => support_view(people, side)),
    doors_say: evidence.shared.map(shared => support_view(people, shared.support)),
  }
}

data DisputeView is Json {
  place: PlaceView,
  temporary_note: TemporaryView,
  tips: List<SupportView>,
}

fn dispute_view(places: Places, people: Members, dispute: Dispute) -> DisputeView {
  DisputeView {
    place: places.view(dispute.place),
    temporary_note: note_views.of_temporary(places, dispute.note),
    tips: weighing.tally(dispute.reports).map(side => support_view(people, side)),
  }
}

// A tip as a dispatcher sees it, in the list for its place.
data PlaceTipView is Json { driver: Text, advice: Advice, reported_at: Moment, is_dismissed: Bool }

fn tips_at(caller: Staff<Text>, request: Request, id: Str, wanted: Wanted) -> Page<PlaceTipView> {
  (dispatcher, people) = (access.dispatcher(caller), database.members())
  database.read(request, state => {
    place = state.places.path_of(id)
    page = state.tips.at(dispatcher, place, wanted)
    items = page.items.map(((driver, tip)) => PlaceTipView {
      driver: name_of(people, driver),
      advice: tip.advice,
      reported_at: tip.reported_at,
      is_dismissed: not tip.counts_at(place.level()),
    })

    Page { items, next: page.next }
  })
}

// Turns down a proposal, or one side of a contradiction.
fn dismiss(caller: Staff<Text>, request: Request, id: Str, sent: Advice) -> Response {
  advice = sent.normalized()
  database.write(request, caller, (state, tx) => {
    state.tips.dismiss(access.dispatcher_in(tx), state.places.path_of(id), told => told == advice)
    http.empty(204)
  })
}

// `people` is read just before the tips are, so it may lack a driver who has joined since.
fn name_of(people: Members, id: Str) -> Text { people.get(id)?.name else id }
