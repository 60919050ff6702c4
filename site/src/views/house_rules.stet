import ../desk
import ../rules/house { CaseForm, HouseRules, IdUse, IdWord }

pub view HouseRulesForm() {
  live rules = desk.rules

  <div class="rules">
    <label class="pick">
      "Same source"
      <select
        value={@rules.id_word}
        on.change={desk.set_rules(HouseRules { ..@rules, id_word: value })}
      >
        for word in IdWord.all { <option value={word.name}>{word.capital}</option> }
      </select>
    </label>
    <label class="pick">
      "Use it"
      <select
        value={@rules.id_use}
        on.change={desk.set_rules(HouseRules { ..@rules, id_use: value })}
      >
        for limit in IdUse.all { <option value={limit.name}>{limit.label}</option> }
      </select>
    </label>
    <label class="pick">
      "Short cases"
      <select
        value={@rules.case_form}
        on.change={desk.set_rules(HouseRules { ..@rules, case_form: value })}
      >
        for form in CaseForm.all { <option value={form.name}>{form.label}</option> }
      </select>
    </label>
    <label>
      <input
        type="checkbox"
        checked={@rules.id_crosses_pages}
        on.change={desk.set_rules(HouseRules { ..@rules, id_crosses_pages: checked })}
      />
      "{@rules.id_word.capital} may refer to an earlier page"
    </label>
    <label>
      <input
        type="checkbox"
        checked={@rules.five_note_rule}
        on.change={desk.set_rules(HouseRules { ..@rules, five_note_rule: checked })}
      />
      "Give a case in full again after five notes"
    </label>
  </div>
}
