# lock-update
Updates the locks on a fixed fleet of shared bikes while riders keep taking them away.
