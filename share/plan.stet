// All that goes into planning one sprint.
import ./specialty { Specialty }
import ./sprint { Sprint }

pub data Plan { sprint: Sprint, specialties: List<Specialty> }
