import ../rules/bylaws { MajorityBase, MajorityRule, QuorumBase, QuorumRule, RecusalRule }
import ../state { set_majority, set_quorum }
import ./requirement_form { RequirementForm }

pub view BylawsForm() {
  <QuorumForm rule={state.bylaws.quorum}/>
  <MajorityForm rule={state.bylaws.majority}/>
}

view QuorumForm(rule: QuorumRule) {
  <div class="group">
    <h3>"A quorum is"</h3>
    <RequirementForm
      subject={:quorum}
      requirement={rule.requirement}
      set_aside={state.quorum_set_aside}
      whole={rule.measure(state.tally).denominator}
      on.set={set_quorum(QuorumRule { ..rule, requirement: value })}
    >
      <select
        aria-label="Quorum: share of"
        value={rule.base}
        on.change={set_quorum(QuorumRule { ..rule, base: value })}
      >
        for base in QuorumBase.all { <option value={base.name}>"of the {base.label}"</option> }
      </select>
    </RequirementForm>
    <select
      aria-label="Quorum: recused members"
      value={rule.recused}
      on.change={set_quorum(QuorumRule { ..rule, recused: value })}
    >
      for choice in RecusalRule.all {
        <option value={choice.name}>"The recused {choice.label}"</option>
      }
    </select>
    <label>
      <input
        type="checkbox"
        checked={rule.counts_abstainers}
        on.change={set_quorum(QuorumRule { ..rule, counts_abstainers: checked })}
      />
      "Abstainers count toward it"
    </label>
  </div>
}

view MajorityForm(rule: MajorityRule) {
  <div class="group">
    <h3>"To carry, the yes votes are"</h3>
    <label>
      <input
        type="checkbox"
        checked={state.meeting.is_one_off()}
        on.change={state.set_one_off(checked)}
      />
      "For this motion only"
    </label>
    <RequirementForm
      subject={:majority}
      requirement={rule.requirement}
      set_aside={state.majority_set_aside}
      whole={rule.measure(state.tally).denominator}
      on.set={set_majority(MajorityRule { ..rule, requirement: value })}
    >
      <select
        aria-label="Majority: share of"
        value={rule.base}
        on.change={set_majority(MajorityRule { ..rule, base: value })}
      >
        for base in MajorityBase.all { <option value={base.name}>"of the {base.label}"</option> }
      </select>
      if rule.base != :cast {
        <label>
          <input
            type="checkbox"
            checked={rule.keeps_recused}
            on.change={set_majority(MajorityRule { ..rule, keeps_recused: checked })}
          />
          "That includes the recused"
        </label>
      }
    </RequirementForm>
  </div>
}
