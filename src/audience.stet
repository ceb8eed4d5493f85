// Who is mailed when something happens to an offer.
import server/members { Member }
import ./roles { Role }
import ./state { Aware }

pub data Occasion {
  negotiator: Member,
  is_call: Bool,     // Whether a call was booked or canceled.
  posted_by: Text?,  // Whoever posted that call's hour.
}

// Returns the ids of those to mail. It's a Set, so nobody is mailed twice for having two reasons.
pub fn readers(everyone: [Member], occasion: Occasion, aware: Aware) -> Set<Text> {
  spec others = everyone.filter(it => not it.disabled and not it.invited and not aware.has(it.id))

  // No lawyer misses a call, and no negotiator misses what someone else did to their offer.
  claim every member in others {
    if member.role == Role.lawyer.rank() and occasion.is_call { result.has(member.id) }
  }

  claim every member in others {
    if member.id == occasion.negotiator.id { result.has(member.id) }
  }

  // A disabled negotiator's customer isn't forgotten.
  claim every member in others {
    if member.role == Role.admin.rank() and occasion.negotiator.disabled { result.has(member.id) }
  }

  // Nor is a call, which every admin hears of unless a lawyer can sign in.
  claim every member in others {
    if member.role == Role.admin.rank() and occasion.is_call {
      result.has(member.id)
        or everyone.any(
          it => roles.with_rank(it.role) is :lawyer and not it.disabled and not it.invited
        )
    }
  }

  // Nobody is sent a link that they can't open, or told what they know already.
  claim every id in result {
    others.any(
      it => it.id == id and (id == occasion.negotiator.id or it.role >= Role.lawyer.rank())
    )
  }

  has_lawyer =
    everyone.any(member => can_sign_in(member) and roles.with_rank(member.role) is :lawyer)
  to_mail = everyone.filter(member => {
    can_sign_in(member) and not aware.has(member.id) and occasion.concerns(member, has_lawyer)
  })

  Set.of(to_mail.map(member => copy member.id))
}

fn can_sign_in(member: Member) -> Bool { not member.disabled and not member.invited }

fn Occasion.concerns(self, member: Member, has_lawyer: Bool) -> Bool {
  if member.id == @negotiator.id or @has_stand_in(member) { return true }
  match roles.with_rank(member.role) {
    :negotiator => false
    :lawyer => @is_call
    :admin => @is_call and (@posted_by == member.id or not has_lawyer)
  }
}

// Whether this member gets the negotiator's mail in their place.
pub fn Occasion.has_stand_in(self, member: Member) -> Bool {
  @negotiator.disabled and roles.with_rank(member.role) is :admin
}
