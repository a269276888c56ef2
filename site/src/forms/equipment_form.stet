import ../desk
import ../rules/airline { after_edit }
import ../rules/equipment { Stock }
import ./form { FormDialog }

pub view EquipmentForm() {
  var shown = (desk.shift.stairs, desk.shift.buses)
  var stairs: Stock = desk.shift.stairs
  var buses: Stock = desk.shift.buses

  fn save() {
    stock = (
      after_edit(desk.shift.stairs, @shown.0, @stairs),
      after_edit(desk.shift.buses, @shown.1, @buses),
    )
    now = desk.now
    form.save(it => {
      it.set_stock(:stairs, stock.0, now)
      it.set_stock(:buses, stock.1, now)
    })
  }

  <FormDialog title="The airport's equipment" on.save={save()}>
    <label>"Sets of stairs" <input inputmode="numeric" required value={edit @stairs}/></label>
    <label>
      "Aircraft that the buses can serve at once"
      <input inputmode="numeric" required value={edit @buses}/>
    </label>
  </FormDialog>
}
