# Climbing Session Coach

An HTTP service that picks a climber's next problem from where she fell.

    stet build
    ADMIN_NAME=head ADMIN_PASSWORD='a long password' tmp/main
