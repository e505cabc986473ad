// The fields that an offcut's form and a piece's have in common.
import editing { Draft }
import ../../share/material { Material, Stock }

pub view MillimeterField(label: Str, ...input) {
  <div>
    <label>
      {label}
      <span class="input">
        <input inputmode="numeric" aria-label={label} required .../><span class="unit">"mm"</span>
      </span>
    </label>
  </div>
}

pub view StockFields(edit stock: Draft<Stock>, on.material: Material?) {
  <div class="double">
    <label>
      "Material"
      <select
        value={edit @stock.material}
        required
        on.change={on.material(@stock.material.value())}
      >
        <option value="">"Choose…"</option>
        for choice in Material.all { <option value={choice}>{choice.label}</option> }
      </select>
    </label>
  </div>
  <MillimeterField label="Thickness" value={edit @stock.thickness}/>
}
