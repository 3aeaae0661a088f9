// The coach's advice, as a client is sent it.
import json { Json }
import ./climbs { Move }
import ./coach { Advice, Offer, Purpose, Rest }

pub type AdviceResponse = rest(RestResponse) | retry(OfferResponse) | climb(OfferResponse)
pub AdviceResponse is Json { tag = :member("action") }

pub data RestResponse { reason: Text, seconds: Int? = none }
pub data OfferResponse { reason: Purpose, climb: OfferedClimb, top_percent: Int }
pub data OfferedClimb { id: Text, name: Text, moves: List<Move> }

pub fn describe(advice: Advice) -> AdviceResponse {
  claim match advice {
    :rest(_) => result is :rest(_)
    :offer(offer) => result is :retry(sent) | :climb(sent) and sent.climb.id == offer.candidate.id
  }

  match advice {
    :rest(rest) => :rest(describe_rest(rest))
    :offer(offer) if offer.is_retry() => :retry(describe_offer(offer))
    :offer(offer) => :climb(describe_offer(offer))
  }
}

fn describe_rest(rest: Rest) -> RestResponse {
  match rest {
    :recovering(time) => RestResponse { reason: "recovering", seconds: time.seconds() }
    :limit_reached => RestResponse { reason: "limit_reached" }
    :nothing_to_warm_up_on => RestResponse { reason: "nothing_to_warm_up_on" }
    :nothing_suitable => RestResponse { reason: "nothing_suitable" }
  }
}

fn describe_offer(offer: Offer) -> OfferResponse {
  (id, climb) = (offer.candidate.id, offer.candidate.climb)
  OfferResponse {
    reason: offer.purpose,
    climb: OfferedClimb { id, name: climb.name, moves: climb.moves },
    top_percent: offer.top_chance / 10,
  }
}
