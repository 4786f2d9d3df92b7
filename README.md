# Doctor Postings for Couples

An HTTP service that matches new doctors to hospitals from sealed rankings. It keeps couples' choices together and caps the intake of popular regions.

    stet build
    PLANNER_NAME=ministry PLANNER_PASSWORD='a long password' tmp/main
