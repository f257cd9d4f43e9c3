date,circuit,event,grams,technician
2026-03-10,roof-chiller,added,1500,Ana
2026-04-02,cold-store,added,6000,Ben
2026-04-09,cold-store,repaired,,Ben
2026-04-09,cold-store,initial_passed,,Ben
2026-04-14,cold-store,follow_up_passed,,Chi
2026-05-18,server-room,recovered,12000,Chi
2026-05-19,server-room,added,12000,Chi
2026-06-30,cold-store,inspection_passed,,Ana
2026-07-21,roof-chiller,added,1400,Ben
2026-09-25,cold-store,inspection_failed,,Ana
2026-10-05,cold-store,recovered,19500,Ben
2026-10-05,cold-store,repaired,,Ben
2026-10-05,cold-store,initial_passed,,Ben
2026-10-05,cold-store,added,25000,Ben
2026-10-12,cold-store,follow_up_passed,,Chi
2026-11-16,roof-chiller,added,1600,Chi
2026-12-03,roof-chiller,repaired,,Ana
2026-12-03,roof-chiller,follow_up_passed,,Ana
2026-12-21,cold-store,inspection_passed,,Ben
