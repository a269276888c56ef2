import ../desk
import ../rules/shift { Stock }
import ./form { FormDialog }

pub view EquipmentForm() {
  var stairs: Stock = desk.shift.stairs
  var buses: Stock = desk.shift.buses

  fn save() {
    stock = (@stairs, @buses)
    form.save(it => (it.stairs, it.buses) = stock)
  }

  <FormDialog title="The airport's equipment" on.save={save()}>
    <label>"Sets of stairs" <input inputmode="numeric" required value={edit @stairs}/></label>
    <label>
      "Aircraft that the buses can serve at once"
      <input inputmode="numeric" required value={edit @buses}/>
    </label>
  </FormDialog>
}
