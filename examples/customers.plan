customer "Ann Lee" on Drop1:1 at "12 Elm St"
customer "Bo Chen" on Drop1:2 at "12 Elm St"
customer Clinic on Drop2:1 at Clinic limit 12dB
