import ../desk
import ../rules/airline { after_edit }
import ../rules/equipment { Equipment }
import ./form { FormDialog }

pub view EquipmentForm() {
  var shown = desk.shift.stock()
  var typed = desk.shift.stock()

  fn save() {
    (before, after, now) = (@shown, @typed, desk.now)
    form.save(
      it => for kind in Equipment.all {
        it.set_stock(kind, after_edit(it.stock().of(kind), before.of(kind), after.of(kind)), now)
      }
    )
  }

  <FormDialog title="The airport's equipment" on.save={save()}>
    <label>"Sets of stairs" <input inputmode="numeric" required value={edit @typed.stairs}/></label>
    <label>
      "Aircraft that the buses can serve at once"
      <input inputmode="numeric" required value={edit @typed.buses}/>
    </label>
  </FormDialog>
}
