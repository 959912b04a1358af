// Tests a command's manifests, and gives its report and its answer.
import ./clues
import ./fields { Field }
import ./grouping { GroupNames, group_names, is_all_in }
import ./kits { FullName }
import ./legacy { Paper }
import ./one_group { has_only, is_one_namesake, namesake_has_only }
import ./packing_list { PackingList }
import ./report { FollowOn }
import ./resupply
import ./supply { Plan, Supply }
import ./turns { takes_turns }

pub data Outcome { report_text: Text, is_clean: Bool }

// Tests the `new` manifests, with any that were sent, and compares them with the old writer's.
pub fn of_write(list: PackingList, supply: Supply, new: [Paper], plan: Plan) -> Outcome {
  // A shipment or a site of one group, or a box in turns, is in the report and in the answer.
  claim is_candid(result.is_clean, result.report_text, list, supply.sent() + new)
  claim if needs_own_test(supply, new) { is_candid(result.is_clean, result.report_text, list, new) }

  // The answer is yes just when the manifests could be tested together, and nothing was found. For
  // a large enough resupply, the same has to be true of the new ones alone.
  claim any clues.audit(given, papers) returned together {
    given == list
      and papers == supply.sent() + new
      and if needs_own_test(supply, new) {
        any clues.audit(same, fewer) returned alone {
          same == list
            and fewer == new
            and result.is_clean == (is_clear(together) and is_clear(alone))
        }
      } else {
        result.is_clean == is_clear(together)
      }
  }

  (before, after, follow_on) = (
    clues.audit(list, legacy.old_papers(list)),
    clues.audit(list, supply.sent() + new),
    follow_on_from(list, supply, new),
  ) catch e {
    panic("a writer didn't follow the packing list: {e}")
  }

  report_text = report.of_write(before, after, plan.manifests[0].expiry, plan.shelf_life, follow_on)
  is_clean = after.is_clean() and (follow_on?.alone is not some(alone) or alone.is_clean())
  Outcome { report_text, is_clean }
}

fn follow_on_from(list: PackingList, supply: Supply, new: [Paper]) -> FollowOn? {
  :resupply(sent) = supply else return none
  FollowOn { sent_dates: resupply.dates_on(sent), alone: resupply.audit_alone(list, new) }
}

// Tests manifests that already exist. It fails if they don't agree with the list.
pub fn of_audit(list: PackingList, papers: [Paper]) -> Outcome {
  claim if succeeds { is_candid(result.is_clean, result.report_text, list, papers) }
  claim if succeeds {
    any clues.audit(given, tested) returned found {
      given == list and tested == papers and result.is_clean == is_clear(found)
    }
  }

  found = clues.audit(list, papers)
  report_text = report.of_audit(found)
  Outcome { report_text, is_clean: found.is_clean() }
}

// Whether a run owns up to each shipment and site on `papers` that has only one group: it isn't
// called clean, and the report has its line, unless there's no other group at all. The same goes
// for each box in turns.
pub spec fn is_candid(
  is_clean: Bool,
  report_text: Str,
  list: PackingList,
  papers: [Paper],
) -> Bool {
  names = group_names(list)
  is_candid_by_headers(is_clean, report_text, list, names, papers)
    and is_candid_about_namesakes(is_clean, report_text, list, names, papers)
    and is_candid_about_turns(is_clean, report_text, names, papers)
}

spec fn is_candid_by_headers(
  is_clean: Bool,
  report_text: Str,
  list: PackingList,
  names: GroupNames,
  papers: [Paper],
) -> Bool {
  every field: Field, name: Text, group: Text, kits: Int {
    if has_only(names, papers, field, name, group, kits) {
      line = report.unmixed_line(field, name, group, kits)
      not is_clean
        and (report_text.contains(line)
          or is_one_namesake(list, names, papers, field, name, group, kits)
          or every paper in papers { is_all_in(names, paper, group) })
    }
  }
}

spec fn is_candid_about_namesakes(
  is_clean: Bool,
  report_text: Str,
  list: PackingList,
  names: GroupNames,
  papers: [Paper],
) -> Bool {
  every site: FullName, group: Text, kits: Int {
    if namesake_has_only(list, names, papers, site, group, kits) {
      line = report.unmixed_line(:site, site, group, kits)
      not is_clean
        and (report_text.contains(line) or every paper in papers { is_all_in(names, paper, group) })
    }
  }
}

spec fn is_candid_about_turns(
  is_clean: Bool,
  report_text: Str,
  names: GroupNames,
  papers: [Paper],
) -> Bool {
  every paper in papers {
    every first: Text, second: Text {
      if takes_turns(names, paper, first, second) {
        line = report.turns_line(paper.shipment.name, first, second, paper.rows.size)
        not is_clean and report_text.contains(line)
      }
    }
  }
}

spec fn needs_own_test(supply: Supply, new: [Paper]) -> Bool {
  supply is :resupply(_) and new.sum(paper => paper.rows.size) >= 10
}

pub spec fn is_clear(found: clues.Audit) -> Bool {
  found.groups.size >= 2
    and found.clues.size == 0
    and found.unmixed.size == 0
    and found.in_turns.size == 0
}
