// What the claims in register.stet mean, and what follows from them. None of this runs.
part of register

pub spec fn is_filed_by_key(twins: Map<EntryKey, Twin>) -> Bool {
  every key, twin in twins { twin.entry.key() == key }
}

// No two lines that are counted are the same document.
pub spec fn counts_once(lines: [Line]) -> Bool {
  every later in 0..lines.size {
    every earlier in 0..later { are_apart(lines[earlier], lines[later]) }
  }
}

pub spec fn are_apart(one: Line, other: Line) -> Bool {
  not (one.is_counted_document() and other.is_counted_document())
    or one.entry.key() != other.entry.key()
}

// An invoice or a credit note is a document, and a sales summary isn't.
pub spec fn Line.is_counted_document(self) -> Bool { @outcome == :counted and @entry.kind != :sale }

pub spec fn is_new(key: EntryKey, before: Register, after: Register) -> Bool {
  not before.counted.has(key) and after.counted.has(key)
}

// An invoice that's claimed has no open doubt. It's claimed for just what was billed, or where
// statements decide, for as much of that as its record makes available.
pub spec fn Line.is_sound(self, context: Context) -> Bool {
  if @is_counted() and @entry.kind == :purchase {
    (every doubt: Doubt { not has_open_fault(@entry, doubt, context) })
      and if goes_by_record(@entry, context) {
        @record is some(it) and it.is_available and is_the_lesser(@tax, @entry, it)
      } else {
        @tax == @entry.tax
      }
  }
}

pub spec fn Line.is_matched_in(self, records: Map<EntryKey, Record>, context: Context) -> Bool {
  if goes_by_record(@entry, context) {
    @record == records.get(@entry.key())
  } else {
    @record is none
  }
}

// A line has its entry's own figures, and leaves the entry out only for a reason that it gives.
pub spec fn Line.is_fair(self, context: Context) -> Bool {
  opaque
  @supply == true_supply(@entry, context)
    and (@record is none or goes_by_record(@entry, context))
    and (if @is_counted() and @record is some(it) {
      is_the_lesser(@tax, @entry, it)
    } else {
      counts_for(@entry, @tax, context)
    })
    and (@entry.kind != :sale or @outcome == :counted)
    and if @outcome == :duplicate {
      @doubts == [:duplicate] and @twin is some(twin) and twin.entry.key() == @entry.key()
    } else {
      @has_true_doubts(context) and @follows_from_doubts()
    }
}

// Every open fault is among the doubts, and each other doubt is about some other entry.
spec fn Line.has_true_doubts(self, context: Context) -> Bool {
  every doubt: Doubt {
    is_open = not is_overruled(@entry, doubt)
    match doubt {
      :lookalike => @doubts.has(doubt) == (is_open and @twin is not none)
      :blocked_earlier => not @doubts.has(doubt) or (is_open and @blocked_copy is not none)
      :unknown_invoice => not @doubts.has(doubt) or (is_open and @entry.kind == :supplier_note)
      :missing_invoice => not @doubts.has(doubt) or @outcome == :waiting
      :no_record | :unavailable | :unlike_record =>
        @doubts.has(doubt) == (is_open and has_record_fault(@entry, @record, doubt, context))
      else => @doubts.has(doubt) == has_open_fault(@entry, doubt, context)
    }
  }
}

// A doubt holds back only what would lower the tax, unless the entry belongs to a later month.
spec fn Line.follows_from_doubts(self) -> Bool {
  if @doubts.has(:blocked) or @doubts.has(:too_late) { return @outcome == :refused }
  is_dated_later = @doubts.has(:too_early)
  match @entry.kind {
    :sale => @outcome == :counted
    :purchase => @outcome == if @doubts.is_empty() { :counted } else { :held }
    :customer_note => @outcome == if @has_safe_figure() { :counted } else { :held }
    :supplier_note => if is_dated_later {
      @outcome == :held
    } else {
      @outcome is :counted | :waiting
    }
  }
}

// Its only doubts are those for which `counts_for` has a figure that can't leave the tax underpaid.
spec fn Line.has_safe_figure(self) -> Bool {
  every doubt: Doubt {
    not @doubts.has(doubt) or doubt is :wrong_heading | :uneven_halves | :wrong_amount
  }
}

// An invoice that has a blocked copy is claimed only if that copy is in another month, and the
// consultant has accepted it.
pub spec fn Line.heeds(self, blocked_copy: Twin?, context: Context) -> Bool {
  if @is_counted()
      and @entry.kind == :purchase
      and blocked_copy is some(twin)
      and context.rules.blocked.has(twin.entry.category) {
    twin.month != context.month and @entry.accepted.has(:blocked_earlier)
  }
}

// The shop never claims credit that an officer would strike out at a glance, whatever has been
// accepted: from a supplier with no valid GSTIN, under the wrong heading, for a blocked category,
// missing from GSTR-2B, or dated in the future or before last year.
pub proof fn claims_stand_up(line: Line, context: Context) {
  require line.is_sound(context) and line.is_counted() and line.entry.kind == :purchase

  claim if context.supply(line.entry) returns supply {
    (supply == :local and line.tax.interstate == 0)
      or (supply == :interstate and line.tax.central == 0 and line.tax.state == 0)
  }

  claim not context.rules.blocked.has(line.entry.category)
  claim if context.rules.needs_statement {
    if goes_by_boxes(context) {
      line.entry.is_in_statement
    } else {
      line.record?.is_available == true
    }
  }

  claim line.entry.date.year_month() <= context.month
  claim Int(line.entry.date.year) >= Int(context.month.year) - 1

  // Nor does it claim more than the rate gives, unless the consultant has accepted that.
  claim line.entry.accepted.has(:wrong_amount)
    or paise(line.tax) <= most_paise_due(line.entry, context) + context.rules.tolerance.units
}
