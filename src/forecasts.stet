// A merchandiser says how a style's season is expected to go.
import error
import json { Json }
import sql { Row }
import server/db { Tx }
import server/http
import server/verbs { Verbs }
import ./access { Merchandiser }
import ./curves { Curve }
import ./styles

pub fn add_routes(edit router: http.Router<Text>) {
  router.change("POST /styles/:style_id/forecast", set_forecast)
  router.query("GET /styles/:style_id/forecast", show_forecast)
}

// An item that a store has had for this many ordinary days is judged on that store's sales alone.
pub type EnoughDays = Int where 1 <= it <= 365

pub data Forecast is Json { enough_days: EnoughDays, curve: Curve }

data ForecastRow is Row { enough_days: EnoughDays, curve: json.AsText<Curve> }

pub fn of_style(edit tx: Tx, style_id: Int) -> Forecast {
  row = tx.one<ForecastRow>("select * from {access.forecasts()} where style_id = {style_id}")
    else return Forecast { enough_days: 7, curve: [] }
  Forecast { enough_days: row.enough_days, curve: row.curve.value }
}

fn show_forecast(_: Merchandiser, edit tx: Tx, style_id: Int) -> Forecast {
  _ = error.found(styles.find(edit tx, style_id))
  of_style(edit tx, style_id)
}

// Nothing else that's saved depends on the forecast, so this writes one row, which no till reads.
fn set_forecast(merchandiser: Merchandiser, edit tx: Tx, style_id: Int, new: Forecast) {
  _ = error.found(styles.find(edit tx, style_id))
  tx.execute("""
    insert into {access.forecasts_to_change(merchandiser)} (style_id, enough_days, curve)
    values ({style_id}, {new.enough_days}, {json.AsText(new.curve)})
    on conflict (style_id) do update set enough_days = excluded.enough_days, curve = excluded.curve
    """)
}
