// Temperatures that are held at their air's limit.
import server/scenarios { write_file }
import ./edits { set_envelope, set_hours, set_number }
import ./example { golden, run, with_example }

test "with little superheat the coils agree, and at a maker's rating the valve throttles"
    with scenarios {
  superheat_k = each(3.0, 11.1)
  with_example(() => {
    set_number("superheat_k", superheat_k)
    expect run() == golden("superheat_{superheat_k}.txt")
  })
}

test "liquid backs up in a large indoor coil, with or without throttling" with scenarios {
  with_example(() => {
    set_number("subcooling_k", 8.3)
    set_number("indoor_coil.ua_w_k", 2000.0)
    set_number("indoor_coil.airflow_m3_h", 3000.0)
    set_hours("-18,50\n-12,200\n-6,700\n4,1500\n12,1000\n")
    expect run() == golden("large_indoor_coil.txt")
  })
}

test "a pump that's held exactly on the envelope's cold edge runs" with scenarios {
  with_example(() => {
    // As floats, -17.6 minus 5.6 is a hair below -23.2.
    set_number("superheat_k", 5.6)
    set_number("house.heat_loss_w_k", 100.0)
    set_envelope([(-23.2, 20.0, 60.0), (15.0, 20.0, 60.0)])
    write_file(
      "c.csv",
      "evaporating_c,condensing_c,mass_flow_kg_h,power_w\n"
        + "-23.2,20,64,1200\n-23.2,60,55,1700\n15,20,238,580\n15,60,228,2900\n",
    )
    set_hours("-17.7,10\n-17.6,20\n0,100\n")
    expect run() == golden("on_the_cold_edge.txt")
  })
}
